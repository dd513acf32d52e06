.ending {
  position: absolute;
  top: 4%;
  right: 2.5%;
  display: grid;
  justify-items: center;
  gap: 0.4rem;
  width: 16.5rem;
  padding: 1rem;
  border: 1px solid #ffffff26;
  border-radius: 14px;
  background: #141a30e8;
  text-align: center;
}

h2 { margin: 0; font: 600 1.5rem var(--font-heading); }
p { margin: 0; color: var(--mist); font-size: 0.9rem; }
.medal { width: 2.2rem; height: 2.2rem; color: var(--mint); }
.medal.gold { color: var(--lantern); fill: var(--lantern); }
.buttons { display: flex; flex-wrap: wrap; justify-content: center; gap: 0.4rem; margin-top: 0.4rem; }
button:not(.primary) { background: #2d3860; }

@media (prefers-reduced-motion: no-preference) {
  .ending { animation: arrive 0.5s ease-out; }
}

@keyframes arrive {
  from { opacity: 0; translate: 0 -0.75rem; }
}

/* A small picture has little room for the card, so it goes under the buttons, or else beside the picture. */
@media (max-width: 52rem), (max-height: 32rem) {
  .ending { position: static; grid-row: -2; width: auto; margin-top: 0.5rem; background: var(--panel); }
  .medal { display: none; }
}

/* Nothing scrolls to the card, so it stays on the picture where the window ends too soon after the buttons. */
@media (max-width: 52rem) and (height < calc(60vw + 26.5rem)) and ((height > 32rem) or (width < 38rem)) {
  .ending { position: absolute; top: 0.3rem; right: 0.3rem; grid-row: auto; gap: 0.2rem; width: 18rem; margin: 0; padding: 0.5rem; }
}

@media (max-height: 32rem) and (min-width: 38rem) {
  .ending { position: absolute; top: var(--header-height); left: calc(100% + var(--side-gap)); z-index: 1; width: var(--side-width); margin: 0; box-shadow: 0 0.5rem var(--night); }
}
