.piles, .deck, .rope, .mast, .stripe { fill: none; stroke-linecap: round; }

.lane { fill: #fff; opacity: 0.045; transition: fill 0.5s, opacity 0.5s; }
.piles { stroke: #3d2a2c; stroke-width: 5; }
.deck { stroke: #a9764e; stroke-width: 7; }
.sign { fill: #231f38; transition: fill 0.5s; }
text { fill: #e6dccb; font: 600 17px var(--font-heading); text-anchor: middle; }

.next .lane { fill: var(--lantern); opacity: 0.24; }
.next .sign { fill: var(--lantern); }
.next text { fill: #2b1d10; }

.rope { stroke: #e5c592; stroke-width: 2; stroke-dasharray: 9 4; stroke-linecap: butt; opacity: 0.7; }
.pulley { fill: #6f4433; stroke: #e5c592; stroke-width: 2; }

.shadow { fill: #0c1830; opacity: 0.45; }
.mast { stroke: #2e2333; stroke-width: 3; }
.lamp { fill: #fff3cf; }
.hull { fill: #d9553f; }
.stripe { stroke: #fff0d6; stroke-width: 3; }
.passenger circle { fill: #f3c9a5; }
.coat-0 { fill: #f2d16b; }
.coat-1 { fill: #8fd6b4; }
.coat-2 { fill: #d9b3f0; }

@media (prefers-reduced-motion: no-preference) {
  .boat { animation: bob 2.2s ease-in-out infinite alternate; }
}

@keyframes bob {
  from { rotate: -2deg; }
  to { rotate: 2deg; }
}
