.roster { display: grid; gap: 0.4rem; }
h3 { font-size: 1.05rem; font-variant-numeric: tabular-nums; }
p { font-size: 0.8rem; }
ul { margin: 0; padding: 0; list-style: none; }
li { display: flex; align-items: center; gap: 0.5rem; margin: 0; padding: 0.35rem 0; border-bottom: 1px solid var(--border); }

.about { flex: 1; display: grid; grid-template-columns: 4rem 1fr 6.6rem; align-items: center; line-height: 1.35; }
.job, .belly { display: flex; align-items: center; gap: 0.35rem; }
.reason { grid-column: 1 / -1; color: var(--muted-foreground); font-size: 0.8rem; }

.belly { --job: var(--input); font-size: 0.8rem; }
.belly.hungry { --job: var(--gap-color); }
.belly.full { --job: var(--success-mark); }
.percent { width: 2.1rem; text-align: right; font-variant-numeric: tabular-nums; }
