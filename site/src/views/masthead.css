.masthead {
  position: sticky;
  top: 0;
  z-index: 5;
  display: flex;
  align-items: center;
  gap: 0.3rem 2rem;
  padding: 0.65rem max(1.5rem, 50vw - 42.5rem);
  background: linear-gradient(100deg, #16283d, #1d4660);
  color: #fdf8ec;
}
h1 { margin: 0; color: inherit; font-size: 1.6rem; white-space: nowrap; }
h1 em { color: #f0bb62; font-weight: 400; }

.strip { flex: 1; min-width: 0; height: 2.5rem; }
.tick { fill: #fff; opacity: 0.25; }
.tick.past { opacity: 0.7; }
.fell { fill: #8fcdf2; }
.now { fill: #f0bb62; }

.date { display: grid; min-width: 11.5rem; margin: 0; text-align: right; line-height: 1.3; }
.date small { color: #c6d6e0; }

.onward { min-width: 9.5rem; border: 0; background: #f0bb62; color: #211c14; font-weight: 600; }
.onward:hover { background: #f6cd85; }

@media (max-width: 60rem) {
  .masthead { display: grid; grid-template-columns: auto minmax(0, 1fr); column-gap: 1rem; padding: 0.5rem 0.75rem; }
  h1 { font-size: 1.2rem; }
  .strip { width: 100%; height: 1.5rem; }
  .date { min-width: 0; text-align: left; }
  .onward { min-width: 0; justify-self: end; }
}
