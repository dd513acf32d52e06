/* Every window gets just one of three layouts, and each has one block at the end of this file.

     Layout    Window                                 Panels              Closing card
     wide      over 52rem wide and over 32rem high    beside the picture  on the picture
     sideways  at least 38rem wide, up to 32rem high  beside the picture  over the panels
     upright   any other                              under the buttons   under the buttons if there's
                                                                          room, or else on the picture

   Other sheets only make their own parts more compact in a small window, and place nothing. */

main {
  /* These set the sizes of the parts that they name. */
  --margin: 0.6rem;
  --row-gap: 0.6rem;
  --side-width: 17.5rem;
  --side-gap: 1.25rem;
  --slider-gap: 0.5rem;
  --slider-height: 2.25rem;
  --commentary-height: 2.35rem;

  /* This only records the height of the look's buttons, with a mouse, and a test checks it. If you
     make them taller, change it to match, and the sum for the card in the upright layout too. */
  --button-height: 2rem;
  --header-height: var(--button-height);
  --winder-height: calc(var(--slider-gap) + var(--slider-height));

  /* All that's above and below the picture, while none of it wraps. */
  --rows-height: calc(var(--header-height) + var(--row-gap) + var(--winder-height) + var(--commentary-height) + var(--button-height));

  /* This is for a row that does wrap, and for a touch screen's taller buttons. */
  --spare-height: 2.1rem;

  /* The picture is 1200 by 760, and as large as it can be with the whole game still in the window. */
  --picture-width: max(30rem, (100dvh - var(--rows-height) - var(--spare-height) - 2 * var(--margin)) * 1200 / 760);

  display: grid;
  place-content: start center;
  gap: var(--row-gap) var(--side-gap);
  background: none;
  overflow-anchor: none;
}

header { grid-column: 1 / -1; display: flex; align-items: center; gap: 0.25rem; }
h1 { margin: 0; font-size: 1.7rem; font-weight: 600; }
h1 em { color: var(--lantern); }
.tagline { margin: 0.35rem 0 0 0.75rem; color: var(--mist); font: italic 1rem var(--font-heading); }

/* This has room for two figures from the start, or the tenth star could wrap the title. */
#stars { min-width: 12ch; margin-left: auto; display: flex; align-items: center; justify-content: end; gap: 0.35rem; padding: 0 0.5rem; color: var(--lantern); white-space: nowrap; }

#commentary { min-height: var(--commentary-height); margin: 0; padding-top: 0.45rem; font: 1.1rem var(--font-heading); text-align: center; }

aside { display: flex; flex-direction: column; gap: 0.6rem; }
aside section { padding: 0.8rem 0.9rem; border-radius: 14px; background: var(--panel); }
.brief { flex: 1; display: flex; flex-direction: column; }
.eyebrow { margin: 0; color: var(--mist); font-size: 0.72rem; letter-spacing: 0.07em; text-transform: uppercase; }
.heading { display: flex; align-items: center; justify-content: space-between; gap: 0.5rem; }
h2 { margin: 0.1rem 0 0.2rem; font: 600 1.25rem var(--font-heading); }
#par { display: flex; align-items: center; gap: 0.2rem; color: var(--lantern); font-size: 0.8rem; white-space: nowrap; }
.story { margin: 0 0 0.6rem; color: var(--mist); font-size: 0.85rem; line-height: 1.35; }
.readings { display: grid; gap: 0.7rem; }

@media (max-width: 72rem) {
  .tagline { display: none; }
}

@media (max-width: 30rem) {
  #stars { display: none; }
  header h1 { flex: 1; }
}

/* Wide. The picture's place depends on the window alone, so the game is centered by its usual
   height, and a line that wraps grows down. */
@media (width > 52rem) and (height > 32rem) {
  main {
    --side-margin: 1.25rem;
    --room-across: calc(100vw - var(--side-width) - var(--side-gap) - 2 * var(--side-margin));
    --picture-height: calc(min(var(--picture-width), var(--room-across)) * 760 / 1200);

    /* Beside a small picture, it's the panels that decide the game's height. */
    --least-height: 40rem;
    --usual-height: max(var(--least-height), var(--picture-height) + var(--rows-height));

    grid-template-columns: minmax(0, var(--picture-width)) var(--side-width);
    padding: max(var(--margin), (100dvh - var(--usual-height)) / 2) var(--side-margin) var(--margin);
  }

  .play :global(.ending) { position: absolute; top: 4%; right: 2.5%; width: 16.5rem; background: #141a30e8; }
}

/* Sideways, as on a phone that's on its side. The picture and the slider take the whole height. */
@media (width >= 38rem) and (height <= 32rem) {
  main {
    --margin: 0.5rem;
    --side-width: 19.5rem;
    --side-gap: 0.6rem;
    --header-height: 2.25rem;
    --picture-width: calc((100dvh - var(--winder-height) - 2 * var(--margin)) * 1200 / 760);

    grid-template:
      "stage header" var(--header-height)
      "stage aside" minmax(0, 1fr)
      "stage commentary" auto
      "stage controls" 0.5rem
      "winder controls" auto
      / minmax(0, var(--picture-width)) var(--side-width);
    row-gap: 0;
    height: 100dvh;
    padding: var(--margin);
  }

  header { grid-area: header; }
  header h1 { flex: 1; font-size: 0.9rem; line-height: 1.05; }
  #stars { min-width: auto; padding: 0; font-size: 0.8rem; }
  .wide-only { display: none; }
  .play { display: contents; }
  .play > :global(.stage) { grid-area: stage; align-self: start; }
  .play > :global(.winder) { grid-area: winder; }
  .play > :global(.controls) { grid-area: controls; }
  #commentary { grid-area: commentary; min-height: 3.1rem; font-size: 0.85rem; }
  aside { grid-area: aside; overflow-y: auto; border-radius: 14px; }
  .play :global(.ending) { position: absolute; top: var(--header-height); left: calc(100% + var(--side-gap)); z-index: 1; width: var(--side-width); box-shadow: 0 0.5rem var(--night); }
  .play :global(.medal) { display: none; }

  @media (width <= 52rem) {
    #commentary { padding-top: 0.2rem; }
  }
}

/* Upright, in one column. The stage runs behind the slider and the buttons, so its card can come
   after them and move neither. */
@media (width <= 52rem) and (height > 32rem), (width < 38rem) {
  main { grid-template-columns: minmax(0, var(--picture-width)); padding: 0.5rem; }
  h1 { font-size: 1.2rem; }
  .play { display: grid; grid-template: repeat(5, auto) / minmax(0, 1fr); }
  .play > :global(*) { grid-column: 1; }
  .play > :global(.stage) { grid-row: 1 / -1; display: grid; grid-template-rows: subgrid; }
  .play > :global(.winder) { grid-row: 2; position: relative; }
  #commentary { grid-row: 3; position: relative; min-height: 3.2rem; padding-top: 0.2rem; font-size: 1rem; }
  .play > :global(.controls) { grid-row: 4; position: relative; }
  .play :global(.ending) { grid-row: -2; margin-top: 0.5rem; }
  .play :global(.medal) { display: none; }

  /* Nothing scrolls to the card, so it goes on the picture if the window ends before its foot would.
     A condition can't read a variable, so this adds up the rows by hand, each with the gap above it,
     as they are on a touch screen that's 36rem wide:
                        header    picture           slider   commentary  buttons  tallest card */
  @media (height < calc(3.85rem + (60vw + 0.6rem) + 4.6rem + 3.2rem    + 3rem   + 11.25rem)) {
    .play :global(.ending) { position: absolute; top: 0.3rem; right: 0.3rem; grid-row: auto; gap: 0.2rem; width: 18rem; margin: 0; padding: 0.5rem; }
  }
}
