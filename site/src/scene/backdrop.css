.clouds, .reeds, .heron, .trunk, .fronds, .apples, .courses, .beams, .glints {
  fill: none;
  stroke-linecap: round;
  stroke-linejoin: round;
}

.clouds { stroke: #ffd9c4; stroke-width: 12; opacity: 0.2; }
.reeds { stroke: #24403f; stroke-width: 3; }
.heron { stroke: #dfe3f0; stroke-width: 2.5; }
.trunk { stroke: #33283a; stroke-width: 6; }
.fronds { stroke: #5b8a72; stroke-width: 2; }
.apples { stroke: #e8795f; stroke-width: 5; }
.courses { stroke: #595166; stroke-width: 3; }
.beams { stroke: #3d2a2c; stroke-width: 8; }
.glints { stroke: #ffd9a8; stroke-width: 2; opacity: 0.4; }

.wall { fill: #4a4263; }
.roof { fill: #352b48; }
.window { fill: #ffce7a; }
