.timetable { width: min(54rem, 100vw - 1.5rem); max-width: none; }
p { margin: 0; color: var(--mist); }

.routes { display: grid; grid-template-columns: repeat(auto-fill, minmax(min(11rem, 45%), 1fr)); gap: 0.6rem; margin-top: 1rem; }

.routes button {
  display: grid;
  align-content: start;
  justify-content: stretch;
  gap: 0.2rem;
  padding: 0.55rem;
  border: 2px solid transparent;
  border-radius: 12px;
  background: var(--night);
  text-align: start;
}

.routes button:hover { border-color: #ffffff40; }
.routes button[aria-current="true"] { border-color: var(--lantern); }
strong { font: 600 0.95rem var(--font-heading); }
small { color: var(--mist); }
small span { display: inline-flex; align-items: center; gap: 0.25rem; }
.finished { color: var(--mint); }
.starred { color: var(--lantern); }
.starred :global(svg) { fill: currentColor; }

.sketch { width: 100%; height: auto; border-radius: 6px; background: #22385c; }
.sketch rect { fill: #ffffff0d; }
.sketch path { fill: none; stroke-linecap: round; stroke-linejoin: round; }
.legs { stroke: #dfe8ff; stroke-width: 1.2; }
.stops { stroke: var(--lantern); stroke-width: 6; }
