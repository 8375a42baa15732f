.limb {
  transform-origin: 0 -40px;
  rotate: 7deg;
}

.opposite {
  rotate: -7deg;
}

.arm {
  transform-origin: 0 -68px;
}

.walking .limb {
  animation: swing 0.375s ease-in-out infinite alternate;
}

.walking .opposite {
  animation-direction: alternate-reverse;
}

@keyframes swing {
  from { rotate: 26deg; }
  to { rotate: -26deg; }
}
