/* Each layout in app.css gives the card its place and its width. */
.ending {
  display: grid;
  justify-items: center;
  gap: 0.4rem;
  padding: 1rem;
  border: 1px solid #ffffff26;
  border-radius: 14px;
  background: var(--panel);
  text-align: center;
}

h2 { margin: 0; font: 600 1.5rem var(--font-heading); }
p { margin: 0; color: var(--mist); font-size: 0.9rem; }
.medal { width: 2.2rem; height: 2.2rem; color: var(--mint); }
.medal.gold { color: var(--lantern); fill: var(--lantern); }
.buttons { display: flex; flex-wrap: wrap; justify-content: center; gap: 0.4rem; margin-top: 0.4rem; }
button:not(.primary) { background: #2d3860; }

@media (prefers-reduced-motion: no-preference) {
  .ending { animation: arrive 0.5s ease-out; }
}

@keyframes arrive {
  from { opacity: 0; translate: 0 -0.75rem; }
}
