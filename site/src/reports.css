.news { margin: 0; padding: 0.55rem 0.75rem; border-radius: 10px; background: var(--warning-soft); font-size: 0.85rem; list-style: none; }
.news li { margin: 0; }
.verdict h3 { font: 700 1.3rem var(--font-heading); }

.report { display: grid; gap: 0.7rem; }
h3 { font-size: 1.05rem; }
.score strong { font: 700 2.8rem/1 var(--font-heading); font-variant-numeric: lining-nums; color: light-dark(#1d6697, #6db8e6); }
.report ul { margin: 0; padding: 0; list-style: none; }
.report li { margin: 0; padding: 0.4rem 0; border-top: 1px solid var(--border); }
