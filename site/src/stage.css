.stage { position: relative; border-radius: 14px; }
.stage.ready svg { cursor: crosshair; }

svg {
  display: block;
  width: 100%;
  border-radius: 14px;
  box-shadow: 0 12px 40px #0007;
  touch-action: none;
  -webkit-user-select: none;
  user-select: none;
}

/* A press goes through this to the sky. */
#promise { position: absolute; top: 0.6rem; right: 0.6rem; margin: 0; pointer-events: none; }
#promise span { display: block; padding: 0.2rem 0.8rem; border-radius: 1rem; background: #141a30b0; color: var(--lantern); font: 600 1.05rem var(--font-heading); }

@media (max-width: 36rem), (max-height: 32rem) {
  #promise { top: 0.3rem; right: 0.3rem; }
  #promise span { padding: 0.1rem 0.6rem; font-size: 0.85rem; }
}
