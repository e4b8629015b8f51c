.scene { display: block; width: 100%; }
.land { transition: filter 1.2s; }
.land.moonlit { filter: brightness(0.55) saturate(0.75); }
