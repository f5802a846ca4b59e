.briefing { display: grid; grid-template-columns: 3fr 1fr; gap: 1rem 2rem; align-items: start; }
section { display: grid; gap: 0.4rem; outline: none; }
h2, p { margin: 0; }
h2 { font-size: 1.15rem; }

.gauge-to-check { display: flex; flex-wrap: wrap; align-items: center; justify-content: space-between; gap: 0.2rem 0.75rem; }

.gauge-to-check p { flex: 1 1 13rem; }

#replies { grid-column: 1 / -1; }
ul { display: grid; grid-template-columns: repeat(auto-fill, minmax(11rem, 1fr)); gap: 0.4rem; margin: 0; padding: 0; }
li {
  display: grid;
  margin: 0;
  padding: 0.35rem 0.7rem;
  border-radius: 0.8rem 0.8rem 0.15rem 0.8rem;
  background: color-mix(in srgb, #98c595 25%, transparent);
}

@media (max-width: 75rem) {
  .briefing { grid-template-columns: minmax(0, 1fr); }
}
