.controls { display: flex; flex-wrap: wrap; justify-content: center; gap: 0.4rem; }
button { border-color: transparent; background: var(--panel); }
button:hover:enabled { background: #2d3860; }
button[aria-pressed="true"]:enabled { background: var(--water); color: var(--night); }

@media (max-width: 36rem), (max-height: 32rem) {
  .controls { flex-wrap: nowrap; gap: 0.3rem; }
  button { flex: 1; flex-direction: column; gap: 0.15rem; height: auto; padding: 0.45rem 0; font-size: 0.75rem; }
}
