.chart { --names: 5.2rem; --totals: 7.8rem; display: grid; gap: 0.6rem; padding: 0 1rem 1rem; font-size: 0.85rem; }
.lanes { position: relative; display: grid; gap: 2px; }
.lane { display: grid; grid-template-columns: var(--names) minmax(0, 1fr) var(--totals); align-items: center; }
.lane > :last-child { padding-left: 0.7rem; white-space: nowrap; font-variant-numeric: tabular-nums; }

.hours, .pups-heading { color: var(--muted-foreground); font-size: 0.75rem; }
.hours div { display: flex; justify-content: space-between; }
.hours div span { display: flex; justify-content: center; width: 0; }
.hours div span:first-child { justify-content: start; }
.hours div span:last-child { justify-content: end; }

.track { display: block; width: 100%; height: 15px; border-radius: 3px; background: var(--secondary); }
.track rect { fill: var(--job); }
/* The hairline keeps a one-minute gap visible on a narrow screen. */
.track .gap { fill: var(--gap-color); stroke: var(--gap-color); stroke-width: 0.8px; vector-effect: non-scaling-stroke; }
.watch-lane { margin-bottom: 5px; }
.watch-lane .track { height: 24px; }
.pups-heading { margin-top: 5px; }
.overworked :is(.who, .helped) { color: var(--destructive); font-weight: 700; }

i { width: 9px; height: 9px; border: 1.5px solid #fff; outline: 1px solid #2b1d16; rotate: 45deg; background: #2b1d16; }
i.foiled { background: #ffd24d; }
.raid-lane div { position: relative; height: 10px; }
.raid-lane i { position: absolute; translate: -50%; }

.scrubber { position: absolute; inset: 1.1rem var(--totals) 0 var(--names); cursor: ew-resize; touch-action: pan-y; user-select: none; }
.scrubber:has(:focus-visible) { outline: 2px solid var(--ring); outline-offset: 2px; border-radius: 3px; }
.playhead { position: absolute; top: -2px; bottom: -3px; width: 2px; background: var(--foreground); }

.raid-marks span { display: flex; align-items: center; gap: 0.35rem; }
/* The two marks wrap as one, so that neither is left alone on a line. */
.legend .raid-marks { gap: 1rem; }
.nobody { --job: var(--gap-color); }

.gap-list { display: flex; flex-wrap: wrap; align-items: center; gap: 0.35rem; min-height: 2rem; }
.gap-list button { color: var(--destructive); font-variant-numeric: tabular-nums; }

/* Where the planner is under the timeline, an empty timeline would only push it away. */
@media (max-width: 64rem) {
  .chart.blank { display: none; }
}

@media (max-width: 40rem) {
  .chart { --names: 4.4rem; --totals: 3.7rem; padding-inline: 0.7rem; font-size: 0.8rem; }
  .hours div span:nth-child(even), .helped small { visibility: hidden; }
  .helped { overflow: hidden; }
}

@media (forced-colors: active) {
  .lanes { gap: 4px; }
  .track { outline: 1px solid CanvasText; background: Canvas; }
  i, .overworked :is(.who, .helped) { forced-color-adjust: none; }
  .playhead { forced-color-adjust: none; outline: 1px solid Canvas; background: CanvasText; }

  /* A break from digging may be brief, so its edge goes under it and leaves its color whole. */
  .adult-lane rect { stroke: CanvasText; stroke-width: 1.5px; vector-effect: non-scaling-stroke; }
  .adult-lane rect:not(.job-dig) { paint-order: stroke; }
}
