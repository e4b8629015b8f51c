.controls { display: flex; flex-wrap: wrap; align-items: center; gap: 0.5rem 0.9rem; padding: 0.7rem 1rem; }
#main-button { min-width: 9.5rem; }
.clock { margin: 0; font: 700 1.45rem var(--font-heading); font-variant-numeric: tabular-nums lining-nums; }
