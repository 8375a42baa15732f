<svg xmlns="http://www.w3.org/2000/svg" viewBox="0 0 3 3" shape-rendering="crispEdges">
  <path fill="#f4b41a" d="M0 0h3v3H0z"/>
  <path fill="#14803f" d="M1 0h1v3H1z"/>
  <path fill="#c8281e" d="M0 1h3v1H0z"/>
  <path fill="#1c1917" d="M1 1h1v1H1z"/>
</svg>
