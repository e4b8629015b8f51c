.pup-track { position: relative; }
svg { display: block; width: 100%; height: 20px; border-radius: 3px; box-shadow: inset 0 0 0 1px var(--border); }
rect { fill: var(--job); }
.played { --job: light-dark(#b4e6df, #1f5a54); }
.unanswered { --job: light-dark(#5d6470, #aab2c0); }
/* The hairline keeps a single minute visible on a narrow screen. */
rect.unanswered { stroke: var(--job); stroke-width: 0.5px; vector-effect: non-scaling-stroke; }

/* Each outcome has its own shape, so that color isn't needed to tell them apart. */
.outcome { flex: none; width: 10px; height: 10px; }
.pup-track .outcome { position: absolute; top: 7.5px; translate: -50% -50%; }
.learned { border-radius: 50%; background: light-dark(#6b35a0, #c9a4ec); }
.too_easy { border: 1.5px solid light-dark(#6b35a0, #c9a4ec); border-radius: 50%; }
.escaped { background: light-dark(#9a6a00, #e6b84a); clip-path: polygon(50% 0, 100% 100%, 0 100%); }
.stung { background: var(--foreground); clip-path: polygon(18% 0, 50% 32%, 82% 0, 100% 18%, 68% 50%, 100% 82%, 82% 100%, 50% 68%, 18% 100%, 0 82%, 32% 50%, 0 18%); }

.swatch.unanswered { height: 5px; border-radius: 0; }
.meaning::first-letter { text-transform: uppercase; }

/* Lessons can be 24 minutes apart, which is 7 pixels on a phone. */
@media (max-width: 40rem) {
  .pup-track .outcome { width: 7px; height: 7px; }
}

@media (forced-colors: active) {
  svg { outline: 1px solid CanvasText; box-shadow: none; }
  rect.played { stroke: CanvasText; vector-effect: non-scaling-stroke; }
  .swatch.unanswered { border: 0; }
  .outcome { forced-color-adjust: none; }
}
