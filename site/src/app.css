/* The picture is as large as it can be with the whole game still in the window. */
main {
  --picture-width: max(30rem, (100dvh - 13rem) * 1200 / 760);

  display: grid;
  grid-template-columns: minmax(0, var(--picture-width)) 17.5rem;
  place-content: center;
  gap: 0.6rem 1.25rem;
  min-height: 100dvh;
  padding: 0.6rem 1.25rem;
  background: none;
}

header { grid-column: 1 / -1; display: flex; align-items: center; gap: 0.25rem; }
h1 { margin: 0; font-size: 1.7rem; font-weight: 600; }
h1 em { color: var(--lantern); }
.tagline { margin: 0.35rem 0 0 0.75rem; color: var(--mist); font: italic 1rem var(--font-heading); }
#stars { margin-left: auto; display: flex; align-items: center; gap: 0.35rem; padding: 0 0.5rem; color: var(--lantern); white-space: nowrap; }

#commentary { min-height: 2.35rem; margin: 0; padding-top: 0.45rem; font: 1.1rem var(--font-heading); text-align: center; }

aside { display: flex; flex-direction: column; gap: 0.6rem; }
aside section { padding: 0.8rem 0.9rem; border-radius: 14px; background: var(--panel); }
.brief { flex: 1; display: flex; flex-direction: column; }
.eyebrow { margin: 0; color: var(--mist); font-size: 0.72rem; letter-spacing: 0.07em; text-transform: uppercase; }
.heading { display: flex; align-items: center; justify-content: space-between; gap: 0.5rem; }
h2 { margin: 0.1rem 0 0.2rem; font: 600 1.25rem var(--font-heading); }
#par { display: flex; align-items: center; gap: 0.2rem; color: var(--lantern); font-size: 0.8rem; white-space: nowrap; }
.story { margin: 0 0 0.6rem; color: var(--mist); font-size: 0.85rem; line-height: 1.35; }
.readings { display: grid; gap: 0.7rem; }

@media (max-width: 72rem) {
  .tagline { display: none; }
}

@media (max-width: 30rem) {
  #stars { display: none; }
  header h1 { flex: 1; }
}

@media (max-width: 52rem) {
  main { grid-template-columns: minmax(0, var(--picture-width)); align-content: start; padding: 0.5rem; }
  h1 { font-size: 1.2rem; }
  #commentary { min-height: 3.2rem; font-size: 1rem; }
}
