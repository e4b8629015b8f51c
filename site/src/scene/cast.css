.name { font-size: 15px; font-weight: 700; text-anchor: middle; fill: #45290f; }
.name.below { fill: #fff3dc; }
.job-watch .name { paint-order: stroke; stroke: #fff8e8; stroke-width: 4; stroke-linejoin: round; }
.begging { fill: none; stroke: #5b2a86; stroke-width: 2; stroke-linecap: round; }

.loudspeaker rect { fill: #2f3a40; }
.loudspeaker circle { fill: #b4e6df; }
.loudspeaker path { fill: none; stroke: #14665d; stroke-width: 2; stroke-linecap: round; }

.scorpion { color: #2b2118; fill: currentColor; }
.scorpion.dead { color: #77716c; }
.scorpion path { fill: none; stroke: currentColor; stroke-width: 1.4; stroke-linecap: round; }
.scorpion .stinger { stroke-width: 3; }
.scorpion .sting { fill: #d4261c; stroke: #d4261c; }
