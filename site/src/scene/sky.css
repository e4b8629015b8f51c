.sun { fill: #fff6d6; }
.clouds { stroke: #fff; stroke-width: 15; stroke-linecap: round; opacity: 0.4; }
.night { opacity: 0; transition: opacity 1.2s; }
.night.fallen { opacity: 1; }
