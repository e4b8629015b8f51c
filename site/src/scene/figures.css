.fur, .face { stroke: #5a3d24; stroke-width: 1; }
.fur { fill: #b98f5f; }
.face { fill: #dcc095; }
.cream { fill: #f4e7cb; }
.dark { fill: #33241b; }
.shadow { fill: #4a1c08; opacity: 0.18; }
.spoil, .spray { fill: var(--soil); }
.portrait { width: 1.9rem; flex: none; }

.tail, .leg, .paw, .stripes, .lid { fill: none; stroke-linecap: round; stroke-linejoin: round; }
.tail { stroke: #8a6540; stroke-width: 4.5; }
.tail.tip { stroke: #33241b; stroke-width: 3.4; }
.leg { stroke: #8a6540; stroke-width: 4.6; }
.paw { stroke: #33241b; stroke-width: 3; }
.stripes { stroke: #6b4a2c; stroke-width: 2.2; }
.lid { stroke: #dcc095; stroke-width: 1; }

.scratching, .striding { transform-box: fill-box; transform-origin: 50% 0; }

@media (prefers-reduced-motion: no-preference) {
  .scanning { animation: scan 5s steps(1) infinite var(--offbeat, 0s); }
  .scratching { animation: swing 0.16s infinite alternate; }
  .run .striding { animation: swing 0.14s infinite alternate; }
  .run .striding.late { animation-direction: alternate-reverse; }
  .spray { animation: spray 0.5s infinite ease-out var(--offbeat, 0s); }
  
}

@keyframes scan {
  40% { transform: rotate(-18deg); }
  60% { transform: scaleX(-1); }
  85% { transform: none; }
}

@keyframes swing {
  from { transform: rotate(-28deg); }
  to { transform: rotate(32deg); }
}

@keyframes spray {
  to { transform: translate(-34px, -12px); opacity: 0; }
}
