/* app.css allows for these buttons' height. If you change that, see --button-height there. */
.controls { display: flex; flex-wrap: wrap; justify-content: center; gap: 0.4rem; }
button, label { border-color: transparent; background: var(--panel); }
button:hover:enabled, label:hover { background: #2d3860; }
button[aria-pressed="true"]:enabled { background: var(--water); color: var(--night); }
label { display: flex; align-items: center; justify-content: center; gap: 0.4rem; padding: 0 0.6rem; border-radius: var(--radius); cursor: pointer; }
input { margin: 0; }

@media (max-width: 42rem), (max-height: 32rem) {
  .controls { flex-wrap: nowrap; gap: 0.2rem; }
  button, label { flex: auto; flex-direction: column; gap: 0.15rem; height: auto; padding: 0.45rem 0; font-size: 0.75rem; }

  /* The switch is taller than an icon, and this keeps its word in line with the buttons'. */
  input { margin-block: -0.2rem 0; }
}

@media (max-width: 22rem), (max-height: 32rem) {
  button, label { font-size: 0.7rem; }
}
