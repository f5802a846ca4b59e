.water-chart { display: block; width: 100%; }
.key svg { width: 0.8rem; }

.soil { fill: var(--muted); }
.hatch-line { fill: var(--foreground); opacity: 0.2; }
.dot { fill: light-dark(#8a2bb8, #d9a6f5); opacity: 0.8; }
.thirst { fill: #e8794c; opacity: 0.25; }
.range { fill: var(--water); opacity: 0.18; }
.best { fill: none; stroke: var(--water); stroke-width: 1.8; stroke-linejoin: round; }
.truth { fill: none; stroke: var(--foreground); stroke-width: 1.1; stroke-dasharray: 3 1.5; }
.pump { fill: var(--water); stroke: var(--water); }
.pump.guessed { fill: var(--card); }
text { fill: var(--muted-foreground); font-size: 10px; }
