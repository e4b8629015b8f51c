ol { display: grid; gap: 0.3rem; margin: 0; padding: 0; list-style: none; }
li { display: grid; grid-template-columns: 12rem minmax(0, 1fr) 2.6rem 18rem; align-items: center; gap: 0.1rem 0.7rem; margin: 0; }
.kept { text-align: right; }
.toll { color: var(--muted-foreground); }

@media (max-width: 55rem) {
  li { grid-template-columns: minmax(0, 1fr) 2.6rem; }
  .when, .toll { grid-column: 1 / -1; }
}
