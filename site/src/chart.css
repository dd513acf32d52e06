.chart { flex: 1; display: flex; flex-direction: column; gap: 0.25rem; margin: 0.6rem 0 0; }
figcaption { display: flex; gap: 0.7rem; margin: 0; color: var(--mist); font-size: 0.75rem; }
#logged { flex: 1; }

.throw { --tint: var(--water); }
.call { --tint: var(--lantern); }
.key::before { content: "● "; color: var(--tint); }

.paper { position: relative; flex: 1; min-height: 3rem; overflow: hidden; border-radius: 8px; background: var(--night); }
.paper > svg { position: absolute; top: 8px; width: 100%; height: calc(100% - 16px); }
.paper p { position: absolute; inset: 0; display: grid; place-items: center; margin: 0; color: var(--mist); font: italic 0.9rem var(--font-heading); }
svg { overflow: visible; }
rect { fill: #ffffff0a; }
circle { fill: var(--tint); }
.track { fill: none; stroke: #dfe8ff; stroke-width: 1.5; stroke-linejoin: round; vector-effect: non-scaling-stroke; }

@media (max-width: 52rem) {
  .paper { min-height: 6rem; }
}
