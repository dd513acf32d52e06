@import "stet/look";

@palette { color: #ffc466 }

:root {
  --font-heading: "Iowan Old Style", "Palatino Linotype", Palatino, Georgia, serif;
  --radius: 10px;
  --night: #141a30;
  --lantern: #ffc466;
  --water: #7fe0f5;
}

body { background: var(--night); }

