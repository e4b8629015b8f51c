.planner { display: grid; gap: 0.55rem; }
.planner > button { justify-self: start; }
header { display: flex; align-items: center; justify-content: space-between; margin-top: 0.4rem; }
h3 { font-size: 1.05rem; }

.grounds { display: grid; grid-template-columns: 1fr 1fr; gap: 0.55rem; }
.ground { display: grid; grid-template: 1fr / minmax(0, 1fr); align-items: stretch; gap: 0; overflow: clip; padding: 0 0 0.45rem; border: 1px solid var(--border); border-radius: 10px; text-align: left; font-size: 0.8rem; }
.ground:hover { border-color: var(--primary); }
.ground[aria-pressed="true"] { border-color: var(--primary); background: var(--selected); box-shadow: 0 0 0 2px var(--primary); }
.ground strong { padding: 0.35rem 0.55rem 0; font-size: 0.875rem; }
.facts { display: contents; color: var(--muted-foreground); }
.facts > span { padding: 0 0.55rem; }
/* The badges share the thumbnail's cell, so it grows to hold them when they wrap. */
.facts > .flags { grid-area: 1 / 1; display: flex; flex-wrap: wrap; align-content: start; gap: 0.2rem; padding: 0.25rem; }
.view { grid-area: 1 / 1; }
.food { display: flex; align-items: center; gap: 0.4rem; white-space: nowrap; --job: var(--success-mark); }

ul { display: grid; margin: 0; padding: 0; list-style: none; }
li { display: flex; align-items: center; justify-content: space-between; gap: 0.6rem; margin: 0; padding: 0.4rem 0; border-top: 1px solid var(--border); }
li small { display: block; color: var(--muted-foreground); line-height: 1.35; }
li button { flex: none; min-width: 4.6rem; }
.overlooked { color: var(--foreground); }
.level i { display: inline-block; width: 0.6rem; height: 0.6rem; margin-left: 0.3rem; border: 1.5px solid var(--primary); border-radius: 50%; }
.level .built { background: var(--primary); }

@media (forced-colors: active) {
  .ground[aria-pressed="true"] { border-color: Highlight; background: Highlight; box-shadow: 0 0 0 2px Highlight; }
  .facts { color: inherit; }
  .flags { forced-color-adjust: auto; }
  .level .built { background: CanvasText; }
}
