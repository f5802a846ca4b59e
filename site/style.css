@import "stet/look";

@palette { color: #1f6591; gray: warm }

:root {
  --font-heading: "Iowan Old Style", "Palatino Linotype", Palatino, Georgia, "Liberation Serif", serif;
  --background: light-dark(#faf6ec, #191816);
  --water: light-dark(#1f6591, #7dbbe3);
  --thirst: light-dark(#b5441c, #f0976c);
}

h2 { font-family: var(--font-heading); }

.console > main { max-width: 88rem; margin: 0 auto; padding: 0.25rem 1.5rem 2rem; }

main > .toolbar { display: flex; flex-wrap: wrap; align-items: center; gap: 0 0.25rem; }
main > .toolbar [role="tablist"] { flex: 1 0 auto; }
[role="tabpanel"] { margin: 0; padding-top: 0.75rem; }
.lead { margin: 0 0 0.75rem; }
#faults small { white-space: normal; }
.readings > .days { min-width: 28rem; }

.desk {
  display: grid;
  grid-template-columns: minmax(0, 1fr) minmax(24rem, 31rem);
  grid-template-rows: auto 1fr;
  gap: 1.25rem 2rem;
  align-items: start;
}

.jumps { display: none; }

/* What's beside the map: a heading that stays, and articles that scroll under it. */
.panel {
  position: sticky;
  grid-area: 1 / 2 / 3;
  top: 4.75rem;
  display: flex;
  flex-direction: column;
  max-height: calc(100dvh - 9rem);
  border: 1px solid var(--border);
  border-radius: 0.75rem;
  background: var(--card);
  outline: none;
  scroll-margin-top: 8rem;
}
.panel[hidden] { display: none; }
.panel header { display: flex; align-items: center; justify-content: space-between; gap: 0.75rem; }
.panel > header { padding: 0.8rem 1rem; border-bottom: 1px solid var(--border); outline: none; }
.panel > footer { padding: 0.5rem 1rem; border-top: 1px solid var(--border); }
.panel :is(h2, h3, p) { margin: 0; }
.panel h2 { font-size: 1.45rem; }
.panel h3 { font: 600 0.95rem var(--font-sans); }
.panel-body { position: relative; overflow-y: auto; }
.panel article { display: grid; gap: 0.45rem; padding: 0.75rem 1rem; }
.panel article + article { border-top: 1px solid var(--border); }

.toasts { --toasts-inset: auto auto 1rem 1rem; }

/* The tones of views/shading.stet. They're the same in light and dark, like a printed map. */
[class*="tone-"] { --on-tone: #211c14; }
.tone-thirsty { --tone: #e8794c; }
.tone-drying { --tone: #f0bb62; }
.tone-fair { --tone: #d3d68c; }
.tone-moist { --tone: #98c595; }
.tone-soaked { --tone: #66b2a9; }
.tone-no_rain, .tone-dry { --tone: #e6d3a8; }
.tone-light_rain, .tone-showers { --tone: #b2d4dd; }
.tone-steady_rain, .tone-good_rain { --tone: #73aed6; }
.tone-heavy_rain { --tone: #28569b; --on-tone: #fff; }
.tone-unknown, .tone-shutdown { --tone: #b9b4aa; }
.tone-brief_spell { --tone: #ead9af; }
.tone-short_spell { --tone: #e0b470; }
.tone-long_spell { --tone: #c9884a; }
.tone-drought { --tone: #74391b; --on-tone: #fff; }
.tone-morning { --tone: #f6dc83; }
.tone-afternoon { --tone: #efa46c; }
.tone-night { --tone: #474b85; --on-tone: #fff; }

.key {
  display: flex;
  flex-wrap: wrap;
  gap: 0.2rem 1rem;
  margin: 0;
  padding: 0;
  color: var(--muted-foreground);
  font-size: 0.8rem;
}
.key li { display: flex; align-items: center; gap: 0.35rem; margin: 0; }
.swatch { width: 1rem; height: 1rem; border-radius: 3px; background-color: var(--tone); }
.borrowed { background-image: repeating-linear-gradient(135deg, #fff6 0 2px, transparent 2px 6px); }

/* The same width is in src/session.stet. */
@media (max-width: 60rem) {
  .console > main { padding-inline: 0.75rem; }
  .desk { grid-template-columns: minmax(0, 1fr); }
  .panel { position: static; grid-area: auto; max-height: none; }
  .jumps { display: flex; flex-wrap: wrap; gap: 0.4rem; margin-bottom: 0.75rem; }
  .jumps button { flex: 1 0 auto; min-height: 2.5rem; padding-inline: 0.5rem; }

  /* A jump stops short of the masthead, which stays on the screen. */
  #drafts, #gauges-to-check, #shortlist { scroll-margin-top: 6rem; }
}
