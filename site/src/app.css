/* The picture is as large as it can be with the whole game still in the window. Its place depends on
   the window alone, so the game is centered by its usual height, and a line that wraps grows down. */
main {
  --picture-width: max(30rem, (100dvh - 13rem) * 1200 / 760);
  --picture-height: calc(min(var(--picture-width), 100vw - 21.25rem) * 760 / 1200);
  --usual-height: max(40rem, var(--picture-height) + 9.7rem);

  display: grid;
  grid-template-columns: minmax(0, var(--picture-width)) 17.5rem;
  place-content: start center;
  gap: 0.6rem 1.25rem;
  padding: max(0.6rem, (100dvh - var(--usual-height)) / 2) 1.25rem 0.6rem;
  background: none;
  overflow-anchor: none;
}

header { grid-column: 1 / -1; display: flex; align-items: center; gap: 0.25rem; }
h1 { margin: 0; font-size: 1.7rem; font-weight: 600; }
h1 em { color: var(--lantern); }
.tagline { margin: 0.35rem 0 0 0.75rem; color: var(--mist); font: italic 1rem var(--font-heading); }

/* This has room for two figures from the start, or the tenth star could wrap the title. */
#stars { min-width: 12ch; margin-left: auto; display: flex; align-items: center; justify-content: end; gap: 0.35rem; padding: 0 0.5rem; color: var(--lantern); white-space: nowrap; }

#commentary { min-height: 2.35rem; margin: 0; padding-top: 0.45rem; font: 1.1rem var(--font-heading); text-align: center; }

aside { display: flex; flex-direction: column; gap: 0.6rem; }
aside section { padding: 0.8rem 0.9rem; border-radius: 14px; background: var(--panel); }
.brief { flex: 1; display: flex; flex-direction: column; }
.eyebrow { margin: 0; color: var(--mist); font-size: 0.72rem; letter-spacing: 0.07em; text-transform: uppercase; }
.heading { display: flex; align-items: center; justify-content: space-between; gap: 0.5rem; }
h2 { margin: 0.1rem 0 0.2rem; font: 600 1.25rem var(--font-heading); }
#par { display: flex; align-items: center; gap: 0.2rem; color: var(--lantern); font-size: 0.8rem; white-space: nowrap; }
.story { margin: 0 0 0.6rem; color: var(--mist); font-size: 0.85rem; line-height: 1.35; }
.readings { display: grid; gap: 0.7rem; }

@media (max-width: 72rem) {
  .tagline { display: none; }
}

@media (max-width: 30rem) {
  #stars { display: none; }
  header h1 { flex: 1; }
}

@media (max-width: 52rem) {
  main { grid-template-columns: minmax(0, var(--picture-width)); padding: 0.5rem; }
  h1 { font-size: 1.2rem; }
  #commentary { min-height: 3.2rem; padding-top: 0.2rem; font-size: 1rem; }
}

/* The stage runs behind the slider and the buttons, so its card can come after them and move neither. */
@media (max-width: 52rem) and (height > 32rem), (width < 38rem) {
  .play { display: grid; grid-template: repeat(5, auto) / minmax(0, 1fr); }
  .play > :global(*) { grid-column: 1; }
  .play > :global(.stage) { grid-row: 1 / -1; display: grid; grid-template-rows: subgrid; }
  .play > :global(.winder) { grid-row: 2; position: relative; }
  #commentary { grid-row: 3; position: relative; }
  .play > :global(.controls) { grid-row: 4; position: relative; }
}

/* On a phone that's on its side, the picture and the slider take the whole height, and the rest is beside them. */
@media (max-height: 32rem) and (min-width: 38rem) {
  main {
    --picture-width: calc((100dvh - 3.75rem) * 1200 / 760);
    --side-width: 19.5rem;
    --side-gap: 0.6rem;
    --header-height: 2.25rem;

    grid-template:
      "stage header" var(--header-height)
      "stage aside" minmax(0, 1fr)
      "stage commentary" auto
      "stage controls" 0.5rem
      "winder controls" auto
      / minmax(0, var(--picture-width)) var(--side-width);
    gap: 0 var(--side-gap);
    height: 100dvh;
    padding: 0.5rem;
  }

  header { grid-area: header; }
  header h1 { flex: 1; font-size: 0.9rem; line-height: 1.05; }
  #stars { min-width: auto; padding: 0; font-size: 0.8rem; }
  .wide-only { display: none; }
  .play { display: contents; }
  .play > :global(.stage) { grid-area: stage; align-self: start; }
  .play > :global(.winder) { grid-area: winder; }
  .play > :global(.controls) { grid-area: controls; }
  #commentary { grid-area: commentary; min-height: 3.1rem; font-size: 0.85rem; }
  aside { grid-area: aside; overflow-y: auto; border-radius: 14px; }
}
