.piles, .deck, .rope, .mast, .stripe { fill: none; stroke-linecap: round; }

.lane { fill: #fff; opacity: 0.045; transition: fill 0.5s, opacity 0.5s; }
.piles { stroke: #3d2a2c; stroke-width: 5; }
.deck { stroke: #a9764e; stroke-width: 7; }
.sign { fill: #231f38; transition: fill 0.5s; }
text { fill: #e6dccb; font: 600 17px var(--font-heading); text-anchor: middle; }

.next .lane { fill: var(--lantern); opacity: 0.24; }
.next .sign { fill: var(--lantern); }
.next text { fill: #2b1d10; }

.rope { stroke: #e5c592; stroke-width: 2; stroke-dasharray: 9 4; stroke-linecap: butt; opacity: 0.7; }
.pulley { fill: #6f4433; stroke: #e5c592; stroke-width: 2; }

.shadow { fill: #0c1830; opacity: 0.45; }
.mast { stroke: #2e2333; stroke-width: 3; }
.lamp { fill: #fff3cf; }
.hull { fill: #d9553f; }
.stripe { stroke: #fff0d6; stroke-width: 3; }
.passenger circle { fill: #f3c9a5; }
.coat-0 { fill: #f2d16b; }
.coat-1 { fill: #8fd6b4; }
.coat-2 { fill: #d9b3f0; }

.flare { fill: #ffc46644; stroke: #fff3cf; stroke-width: 4; opacity: 0; transform-origin: 0 -50px; }

/* On a phone, one large word is easier to read than the whole title. */
.short { display: none; font-size: 30px; text-transform: capitalize; }

@media (max-width: 36rem), (max-height: 32rem) {
  .title { display: none; }
  .short { display: block; }
  .sign { y: 504px; height: 38px; }
}

@media (prefers-reduced-motion: no-preference) {
  .flare { animation: flare 1.1s ease-out; }
  .boat { animation: bob 2.2s ease-in-out infinite alternate; }
}

@keyframes flare {
  from { opacity: 1; scale: 0.1; }
}

@keyframes bob {
  from { rotate: -2deg; }
  to { rotate: 2deg; }
}
