.far { fill: var(--far); }
.hill { fill: var(--hill); }
.sand { fill: var(--sand); }
.drift { fill: #7a2e00; opacity: 0.05; }
.shade, .shadow { fill: #4a1c08; opacity: 0.16; }
.leaves { fill: #66753f; }
.bark { fill: #6a4a33; }
.rings { fill: #c9a678; }

.wood, .grass, .cracks, .mirage, .grain { fill: none; stroke-linecap: round; stroke-linejoin: round; }
.wood { stroke: #54402f; stroke-width: 6; }
.grass { stroke: var(--grass); stroke-width: 1.8; }
.cracks { stroke: #6b4a2a; stroke-width: 1.5; opacity: 0.25; }
.mirage { stroke: #bcd9e4; stroke-width: 4; }
.grain { stroke: #4c3322; stroke-width: 1.5; }
