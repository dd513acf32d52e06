.legs, .sleeve, .handle, .arc, .target, .spray {
  fill: none;
  stroke-linecap: round;
  stroke-linejoin: round;
}

.legs { stroke: #2b2440; stroke-width: 6; }
.smock { fill: #3f7f9c; }
.apron { fill: #f5ead6; }
.face { fill: #f3c9a5; }
.hat { fill: #e9c46a; }
.sleeve { stroke: #58a0bd; stroke-width: 7; }
.pail { fill: #cfd8e3; stroke: #7d8ba1; stroke-width: 1.5; }
.handle { stroke: #cfd8e3; stroke-width: 1.5; }

.body { transform-origin: 0 -22px; rotate: 6deg; transition: rotate 0.2s; }
.aiming .body { rotate: -5deg; }
.arm { transform-origin: 0 -48px; }

.arc { stroke: #fff; stroke-width: 4; opacity: 0.65; }
.target { stroke: #fff; stroke-width: 2; }
.target ellipse { fill: #7fe0f522; stroke-dasharray: 3 7; }
.earlier-aim { stroke: var(--lantern); stroke-width: 3; stroke-linecap: round; }
.spray { stroke: var(--water); stroke-width: 5.5; }

.ripple { fill: none; stroke: #d7f6ff; stroke-width: 2; opacity: 0; transform-box: fill-box; transform-origin: center; }

@media (prefers-reduced-motion: no-preference) {
  .ripple { animation: spread 1.1s ease-out; }
  .swung { animation: swing 0.7s ease-in-out; }
}

@keyframes spread {
  from { opacity: 0.9; scale: 0.15; }
}

@keyframes swing {
  20% { rotate: -42deg; }
  65% { rotate: 55deg; }
}
