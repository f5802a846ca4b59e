.map { display: grid; gap: 0.4rem; }
.map header { display: flex; flex-wrap: wrap; align-items: center; gap: 0.4rem 1rem; }
.map header p { margin: 0; }
.map svg { display: block; width: 100%; }

.village { cursor: pointer; outline: none; }
.land { fill: var(--tone); stroke: var(--background); stroke-width: 1.4; stroke-linejoin: round; }
.village:hover .land { filter: brightness(1.06); }
.village:focus-visible .land { stroke: var(--foreground); stroke-dasharray: 3 2; stroke-width: 2.5; }
.village:focus-visible .name { text-decoration: underline; }
.hatch-line { fill: #fff; opacity: 0.3; }
.selection { fill: none; stroke: var(--foreground); stroke-width: 2; stroke-linejoin: round; pointer-events: none; }

text { fill: var(--on-tone); text-anchor: middle; user-select: none; }
.name { font: 700 8.2px var(--font-heading); }
.figure { font-size: 7px; }

.tank { fill: #fffdf7; opacity: 0.8; }
.water { fill: #1f6591; }
.water.low { fill: #a32e0c; }

.gauge circle { fill: #443f38; stroke: #fffdf7; stroke-width: 0.7; }
.gauge text { fill: #fff; font-size: 7px; font-weight: 700; }
.gauge.odd circle { fill: #b3261e; }
.gauge.fine circle { fill: #fffdf7; stroke: none; opacity: 0.75; }
.gauge.fine text { fill: #1f6591; font-size: 6px; }

.worker circle { fill: #211c14; stroke: #fffdf7; stroke-width: 0.7; }
.worker path { fill: #f0bb62; }

.key svg { width: 1rem; }
.tank-swatch { width: 0.6rem; background: linear-gradient(#fffdf7 40%, #1f6591 40%); }

/* A phone has no room for the tanks, and needs larger letters. */
@media (max-width: 40rem) {
  .tank, .water, li:has(.tank-swatch) { display: none; }
  .name { font-size: 12px; translate: 0 3px; }
  .figure { font-size: 9.5px; translate: 0 6px; }
  .worker { translate: -5px -27px; }
  .map .district { padding-bottom: 2rem; }
}

@media (prefers-reduced-motion: no-preference) {
  .land { transition: fill 0.5s; }
  .water { transition: y 0.5s, height 0.5s; }
}
