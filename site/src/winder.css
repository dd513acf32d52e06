/* The slider's height and its gap are in app.css, which fits the picture round them. */
.winder { --thumb: 1.1rem; display: flex; align-items: center; gap: 0.4rem; margin-top: var(--slider-gap); }
button { flex: none; border-color: transparent; background: var(--panel); touch-action: none; }
button:hover:enabled { background: #2d3860; }
#moment { min-width: 7.6rem; color: var(--mist); font-size: 0.85rem; font-variant-numeric: tabular-nums; text-align: end; white-space: nowrap; }

.rail { position: relative; flex: 1; min-width: 0; }
input { display: block; width: 100%; height: var(--slider-height); margin: 0; padding: 0; background: none; appearance: none; touch-action: none; }
input:enabled { cursor: pointer; }
input::-webkit-slider-runnable-track { height: 4px; border-radius: 2px; background: #4a5688; }
input::-moz-range-track { height: 4px; border-radius: 2px; background: #4a5688; }
input::-webkit-slider-thumb { width: var(--thumb); height: var(--thumb); margin-top: calc(2px - var(--thumb) / 2); border: 0; border-radius: 50%; background: #dfe8ff; box-shadow: none; appearance: none; }
input::-moz-range-thumb { width: var(--thumb); height: var(--thumb); border: 0; border-radius: 50%; background: #dfe8ff; box-shadow: none; }

/* The thumb's middle stops half its width from each end. Throws are above it, and calls below. */
.marks { position: absolute; inset: 0 calc(var(--thumb) / 2); pointer-events: none; }
.marks span { position: absolute; width: 9px; height: 9px; border-radius: 50%; translate: -50%; }
.throw { top: 0; border: 2px solid var(--water); background: var(--water); }
.throw.ahead { background: none; }
.call { bottom: 0; background: var(--lantern); }

/* A phone needs its whole width for the slider. */
@media (max-width: 36rem) {
  .winder { flex-wrap: wrap; row-gap: 0.15rem; }
  #moment { width: 100%; text-align: center; }
}
