.controls { display: flex; flex-wrap: wrap; justify-content: center; gap: 0.4rem; }
button { border-color: transparent; background: var(--panel); }
button:hover:enabled { background: #2d3860; }
button[aria-pressed="true"]:enabled { background: var(--water); color: var(--night); }
