.guide { display: grid; grid-template-columns: repeat(auto-fit, minmax(min(21rem, 100%), 1fr)); gap: 1.1rem 2.2rem; }
h3 { font: 700 1.15rem/1.6 var(--font-heading); }
