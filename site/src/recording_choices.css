.recordings { display: grid; gap: 0.3rem; margin-top: 0.4rem; }
h3 { font-size: 1.05rem; }
.note, .ability, .own, .recorded, .repeat small { color: var(--muted-foreground); font-size: 0.8rem; line-height: 1.35; }
b { color: var(--foreground); }

.repeat { display: grid; justify-items: start; margin-bottom: 0.2rem; }
.repeat small:not(:empty) { margin-top: 0.25rem; }

ul { margin: 0; padding: 0; list-style: none; }
li { display: grid; gap: 0.25rem; margin: 0; padding: 0.4rem 0; border-top: 1px solid var(--border); }
header { display: flex; align-items: center; justify-content: space-between; }
header button { min-width: 4.6rem; }
.settings { display: grid; grid-template-columns: 3fr 4fr auto; gap: 0.4rem; max-width: 24rem; }
select { min-width: 0; }

/* Each control is big enough for a finger. */
@media (max-width: 64rem), (pointer: coarse) {
  .recordings :is(button, select) { min-height: 2.75rem; }
  .settings button { width: 2.75rem; }
}
