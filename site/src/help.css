.help { width: min(46rem, 100vw - 1.5rem); max-width: none; }
.columns { --gap: 0 2rem; }
p { margin: 0 0 0.8rem; color: #d5dbee; }
strong { color: var(--lantern); font: 600 1.1rem var(--font-heading); }
