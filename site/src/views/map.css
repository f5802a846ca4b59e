.map { display: grid; gap: 0.4rem; }
.map header { display: flex; flex-wrap: wrap; align-items: center; gap: 0.4rem 1rem; }
.map header p { margin: 0; }
.map svg { display: block; width: 100%; }

.village { cursor: pointer; outline: none; }
.land { fill: var(--tone); stroke: var(--background); stroke-width: 1.4; stroke-linejoin: round; }
.border { fill: transparent; stroke-linejoin: round; }
.village:hover .border { fill: #fff2; }
.village:focus-visible .border { stroke: var(--foreground); stroke-dasharray: 3 2; stroke-width: 2.5; }
.village:focus-visible .name { text-decoration: underline; }
.hatch-line { fill: #fff; opacity: 0.3; }
.selection { fill: none; stroke: var(--foreground); stroke-width: 2; stroke-linejoin: round; pointer-events: none; }

text { fill: var(--on-tone); text-anchor: middle; user-select: none; }
.name { font: 700 8.2px var(--font-heading); }
.figure { font-size: 7px; }

.tank { fill: #fffdf7; opacity: 0.8; }
.water { fill: #1f6591; }
.water.low { fill: #a32e0c; }

.gauge circle { fill: #443f38; stroke: #fffdf7; stroke-width: 0.7; }
.gauge text { fill: #fff; font-size: 7px; font-weight: 700; }
.gauge.odd circle { fill: #b3261e; }
.gauge.fine circle { fill: #fffdf7; stroke: none; opacity: 0.75; }
.gauge.fine text { fill: #1f6591; font-size: 6px; }

.worker circle { fill: #211c14; stroke: #fffdf7; stroke-width: 0.7; }
.worker path { fill: #f0bb62; }

.key svg { width: 1rem; }
.tank-swatch { width: 0.6rem; background: linear-gradient(#fffdf7 40%, #1f6591 40%); }

/* A phone, either way up, has no room for the tanks, and needs larger letters. */
@media (max-width: 40rem), (max-width: 60rem) and (max-height: 30rem) {
  .tank, .water, li:has(.tank-swatch) { display: none; }
  .name { font-size: 11.5px; translate: 0 3px; }
  .figure { font-size: 10px; translate: 0 7px; }
  .hours { font-size: 9px; letter-spacing: -0.06em; }
  .name, .figure { stroke: var(--tone); stroke-width: 2; stroke-linejoin: round; paint-order: stroke; }
  .worker { translate: -5px -27px; }
  .map .district { padding-bottom: 2rem; }
}

/* The five layers share the screen's width, and take a second row if the letters are enlarged. */
@media (max-width: 40rem) {
  .map .segmented { flex: 1 1 100%; flex-wrap: wrap; }
  .map .segmented button { flex: 1 0 auto; padding-inline: 0.25rem; }
}

/* Seven villages abreast leave no room for words, so the map is turned to run down a narrow screen,
   from edge to edge. The figures come from its viewBox. */
@media (max-width: 40rem) {
  .map .district { box-sizing: content-box; max-width: 30rem; margin-inline: auto; aspect-ratio: 353 / 492; }
  .map .frame { margin-inline: -0.75rem; }
  .sheet { rotate: 90deg; scale: calc(492 / 353); transform-origin: 240px 175.5px; }
  .upright { rotate: -90deg; }
  .name { font-size: 12px; }
  .figure { font-size: 11.5px; letter-spacing: -0.3px; word-spacing: -0.8px; }
  .hours { font-size: 11px; letter-spacing: -0.06em; }
  .village .gauge { scale: 1.2; }

  /* These lie close to a neighbour, and have room on their other side. */
  :is(#map-yelvan, #map-gulvadi, #map-erandvi) .upright { translate: 0 -6px; }
  :is(#map-anjvel, #map-kusmur, #map-morvan) .upright { translate: 0 6px; }
}

@media (prefers-reduced-motion: no-preference) {
  .land { transition: fill 0.5s; }
  .water { transition: y 0.5s, height 0.5s; }
}
