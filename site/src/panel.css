.route { display: grid; gap: 2px; margin: 0; padding: 0; list-style: none; }

.route li {
  display: flex;
  align-items: center;
  gap: 0.6rem;
  margin: 0;
  padding: 0.2rem 0.6rem 0.2rem 0.3rem;
  border-radius: 2rem;
  transition: background 0.4s, color 0.4s;
}

.stop {
  display: grid;
  place-items: center;
  width: 1.45rem;
  height: 1.45rem;
  border-radius: 50%;
  background: #ffffff1c;
  font-size: 0.8rem;
  font-weight: 700;
}

.name { flex: 1; font: 600 1.05rem var(--font-heading); }
.way { opacity: 0.75; }
.route [aria-current] { background: var(--lantern); color: #2b1d10; }
.route [aria-current] .stop { background: #2b1d10; color: var(--lantern); }
.done { color: var(--mint); }
.done .stop { background: var(--mint); color: var(--night); }

.instruments { display: grid; grid-template-columns: 1fr 1fr; gap: 0.4rem 0.75rem; margin: 0; }
.instruments div { display: block; }
dt { color: var(--mist); font-size: 0.75rem; }
dd { margin: 0; font-weight: 600; font-variant-numeric: tabular-nums; white-space: nowrap; }
.slow { color: var(--mint); }

.flight { --tint: #fff; }
.buckets { --tint: var(--water); }
.pond { --tint: #7499d6; }
.bar { display: flex; height: 0.45rem; overflow: hidden; border-radius: 1rem; }
.bar span { background: var(--tint); }
.drops ul { display: grid; grid-template-columns: repeat(3, 1fr); margin: 0.3rem 0 0; padding: 0; list-style: none; }
.drops li { margin: 0; color: var(--mist); font-size: 0.75rem; }
.drops b { display: block; color: var(--tint); font-size: 0.95rem; font-variant-numeric: tabular-nums; }

/* This is every layout but the wide one. app.css lists them. */
@media (max-width: 52rem), (max-height: 32rem) {
  .route { display: flex; flex-wrap: wrap; gap: 0.3rem; }
  .route li { gap: 0.4rem; background: #ffffff0f; }
  .name { font-size: 0.95rem; }
}
