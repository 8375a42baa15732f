// The parts of the courtyard that never change.

pub view Scenery() {
  <rect width="1200" height="220" fill="#fbdf9d"/>
  <circle cx="760" cy="29" r="23" fill="#fff4cf"/>
  <Treetop x={150}/><Treetop x={470}/><Treetop x={1010}/>
  <House/>
  <rect y="166" width="1200" height="54" fill="#cf8a52"/>
  <rect y="166" width="1200" height="7" fill="#0002"/>
  <ellipse cx="600" cy="205" rx="215" ry="11" fill="#dd9f68"/>
  <Plantain x={36}/><Plantain x={1166}/>
}

const roof_ribs = List.filled_by(121, i => "M{i * 10} 30l-3 24").join("")

view House() {
  <rect y="52" width="1200" height="114" fill="#f0c583"/>
  <rect y="138" width="1200" height="28" fill="#a94c2a"/>
  <rect y="52" width="1200" height="10" fill="#0002"/>
  <rect y="30" width="1200" height="24" fill="#96563a"/>
  <path d={roof_ribs} stroke="#753e29" stroke-width="3"/>
  <Shutters x={130}/><Shutters x={1022}/>
  for x in [436, 716] {
    <rect x={x} y="80" width="48" height="86" fill="#2f6f6a" stroke="#f9e4b8" stroke-width="3"/>
    <path d="M{x + 9} 90h30v28h-30zm0 37h30v30h-30z" fill="#275d59"/>
  }
}

view Shutters(x: Int) {
  <g transform="translate({x} 80)">
    <rect width="48" height="42" fill="#2f6f6a" stroke="#f9e4b8" stroke-width="3"/>
    <path d="M24 2v38M5 9h38M5 17h38M5 25h38M5 33h38" stroke="#1f4c49" stroke-width="2"/>
  </g>
}

view Treetop(x: Int) {
  <g transform="translate({x} 40)">
    <circle cx="-52" cy="4" r="30" fill="#6b9a48"/>
    <circle cx="50" cy="2" r="32" fill="#6b9a48"/>
    <circle cx="-14" cy="2" r="38" fill="#4c8240"/>
    <circle cx="22" cy="4" r="34" fill="#4c8240"/>
  </g>
}

view Plantain(x: Int) {
  <g transform="translate({x} 112)">
    <path d="M-3 0h6l3 68h-12z" fill="#7d8b3c"/>
    for i, angle in [-95, 90, -55, 52, -18, 16] key i {
      <path
        d="M0 0C-17-22-13-52 0-70C13-52 17-22 0 0V-64"
        transform="rotate({angle})"
        fill={if i % 3 == 0 { "#2f7238" } else { "#48913f" }}
        stroke="#245a2c"
      />
    }
  </g>
}
