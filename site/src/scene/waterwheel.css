.frame, .spoke, .rim, .staves, .hoop {
  fill: none;
  stroke-linecap: round;
  stroke-linejoin: round;
}

.frame { stroke: #2e2333; stroke-width: 10; }
.spoke { stroke: #57382f; stroke-width: 7; }
.rim { stroke: #6f4433; stroke-width: 11; }
.rim.inner { stroke-width: 6; }
.drum { fill: #6f4433; stroke: #e5c592; stroke-width: 4; }
.mark { fill: var(--lantern); }
.axle { fill: #e5c592; }

.inside { fill: #2a2036; opacity: 0.88; }
.load { fill: var(--water); }
.staves { stroke: #d99a5b; stroke-width: 4.5; }
.hoop { stroke: #d99a5b; stroke-width: 1.5; }
