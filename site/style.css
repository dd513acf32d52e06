@import "stet/look";

@palette { color: #ffc466; gray: cool }

:root {
  --font-heading: "Iowan Old Style", "Palatino Linotype", Palatino, Georgia, serif;
  --radius: 10px;
  --night: #141a30;
  --panel: #1f2745;
  --mist: #aab4d4;
  --lantern: #ffc466;
  --water: #7fe0f5;
  --mint: #8fe0b8;
}

/* A scrollbar that came and went would resize the picture. */
html { overflow-y: scroll; }
body { background: var(--night); }

dialog { background: var(--panel); }
dialog header { display: flex; align-items: center; justify-content: space-between; }
dialog h2 { margin: 0; font: 600 1.6rem var(--font-heading); }
