@import "stet/look";

@palette { color: #b4491f; gray: warm }

.ground-dunes { --far: #d9a58c; --hill: #cf7443; --sand: #f3bd84; --soil: #96502c; --grass: #a58a2f; }
.ground-riverbed { --far: #b5ad94; --hill: #c3a06c; --sand: #ecd09c; --soil: #8a6440; --grass: #748a3a; }
.ground-grove { --far: #a9ae8e; --hill: #bf9a56; --sand: #ecc98d; --soil: #7f5330; --grass: #77832f; }
.ground-pan { --far: #c3bcc4; --hill: #dccdb4; --sand: #f2e7d2; --soil: #917a62; --grass: #ab9a5c; }

:root {
  --font-heading: "Iowan Old Style", "Palatino Linotype", Palatino, Georgia, serif;
  --radius: 10px;
  --gap-color: #d6372b;
}

.job-dig { --job: light-dark(#e8d6b6, #54432f); }
.job-rest { --job: light-dark(#f5d35f, #b8962c); }
.job-watch { --job: light-dark(#2478ad, #4ea3d8); }
.job-babysit { --job: light-dark(#4f9a57, #66b56f); }
.job-teach { --job: light-dark(#9160bd, #ac82d4); }

.legend { display: flex; flex-wrap: wrap; gap: 0.2rem 1rem; margin: 0; padding: 0; list-style: none; color: var(--muted-foreground); }
.legend li { display: flex; align-items: center; gap: 0.35rem; margin: 0; }
.swatch { flex: none; width: 0.7rem; height: 0.7rem; border-radius: 3px; background: var(--job); }

html, body { background: light-dark(#f8efe0, #1b1512); }

.bar { display: block; flex: 1; height: 6px; overflow: clip; border-radius: 3px; background: var(--accent); }
.bar > span { display: block; height: 100%; background: var(--job); }

.page {
  display: grid;
  grid-template-columns: minmax(0, 1fr) 22.5rem;
  gap: 0.9rem;
  max-width: 92rem;
  margin: 0 auto;
  padding: 0.9rem 1.25rem 3rem;
}

.masthead { grid-column: 1 / -1; display: flex; flex-wrap: wrap; align-items: center; justify-content: space-between; gap: 0.5rem 2rem; }
.tally { display: flex; gap: 1.6rem; margin: 0; }
.tally dt { color: var(--muted-foreground); font-size: 0.8rem; font-weight: 400; }
.tally dd { margin: 0; font: 700 1.25rem var(--font-heading); font-variant-numeric: lining-nums; white-space: nowrap; }
#week:focus-visible { outline: 2px solid var(--ring); outline-offset: 3px; border-radius: 3px; }
.colophon { grid-column: 1 / -1; display: flex; flex-wrap: wrap; align-items: center; justify-content: space-between; color: var(--muted-foreground); font-size: 0.85rem; }
.notebook { grid-column: 1 / -1; display: grid; gap: 0.9rem; padding: 0.5rem 1rem 1.1rem; }
.notebook > * { min-width: 0; margin: 0; }
.picture { position: relative; container-type: inline-size; }

/* At dawn each patch is at least a finger wide. A phone starts at the patches, and slides to the burrow. */
.dawn .frame { overflow-x: auto; direction: rtl; }
.dawn .panorama { position: relative; min-width: 28.5rem; direction: ltr; }

/* For the keyboard's sake, moving_on.stet puts the morning's choices before the stage. They're drawn after the picture. */
.dawn :is(.masthead, .stage, .picture) { order: -1; }

/* The morning's choices are longer than the stage, whose contents stay in view beside them. */
.dawn .pinned { position: sticky; top: 0; }

.side { display: grid; align-content: start; gap: 1rem; padding: 0.9rem 1rem; }
.page :where(p, h2, h3) { margin: 0; }
.masthead h1 { font-size: 1.9rem; }
.masthead p { color: var(--muted-foreground); }

@media (max-width: 64rem) {
  .page { grid-template-columns: minmax(0, 1fr); }

  /* In one column, the button that starts the day comes after the morning's choices. */
  .dawn :is(.stage, .pinned) { display: contents; }
  .dawn :is(.picture, .controls) { overflow: clip; border: 1px solid var(--border); border-radius: 14px; background: var(--card); }
}

@media (max-width: 40rem) {
  .page { padding-inline: 0.6rem; }
  .masthead h1 { font-size: 1.55rem; }
  .tally { width: 100%; justify-content: space-between; gap: 0.8rem; }
}

.sheet {
  min-width: 0;
  overflow: clip;
  border: 1px solid var(--border);
  border-radius: 14px;
  background: var(--card);
}

/*
A high-contrast theme replaces backgrounds and drops shadows. So here and in each panel's sheet, a mark
either takes the theme's own colors, or keeps a color that means something and gets an edge.
*/
@media (forced-colors: active) {
  /* A gap differs from the watch around it in brightness, and not just in hue. */
  :root { --gap-color: light-dark(#f5493a, #d6372b); }
  .job-watch { --job: light-dark(#0b3a63, #b5e0ff); }

  .swatch { forced-color-adjust: none; border: 1px solid CanvasText; }
  .bar { forced-color-adjust: none; height: 9px; border: 1px solid CanvasText; background: Canvas; }
}
