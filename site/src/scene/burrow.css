.mound { fill: var(--hill); }
.soil { fill: var(--soil); }
.strata { fill: #2a1206; opacity: 0.13; }
.pebble { fill: #fff; opacity: 0.1; }
.hollow { fill: #3b2216; }
.lined { stroke: #cbb08c; stroke-width: 6; stroke-dasharray: 7 10; stroke-linecap: round; }
.tunnel { fill: none; stroke: #3b2216; stroke-width: 34; stroke-linecap: round; }
.tunnel.narrow { stroke-width: 19; }
.bedding { fill: none; stroke: #d9b95c; stroke-width: 8; stroke-linecap: round; }
text { fill: #f6e3c5; font-size: 13px; text-anchor: middle; opacity: 0.85; }

@media (forced-colors: active) {
  text { paint-order: stroke; stroke: #3b2216; stroke-width: 5; stroke-linejoin: round; opacity: 1; }
}
