.course {
  fill: none;
  stroke: #fff;
  stroke-width: 3.5;
  stroke-linecap: round;
  stroke-linejoin: round;
  stroke-dasharray: 0 8;
}

text { font: 700 16px var(--font-sans); text-anchor: middle; }
.time { fill: #a9bddb; font-size: 14px; font-weight: 400; }
.call circle { fill: var(--lantern); stroke: #fff3cf; stroke-width: 2; }
.call text { fill: #2b1d10; }

/* On a phone the picture is about a third of its full size, which makes these figures 12 px. */
@media (max-width: 36rem), (max-height: 32rem) {
  .time { fill: #dfe8ff; font-size: 40px; translate: 8px 3px; }
  .lantern { scale: 2.5; }
}
