.chip-figure {
  display: inline-grid;
  flex: none;
  min-width: 6rem;
  padding: 0.2rem 0.55rem;
  border-radius: 0.45rem;
  background-color: var(--tone);
  color: var(--on-tone);
  font-size: 0.8rem;
  font-weight: 600;
  line-height: 1.2;
  text-align: center;
  white-space: nowrap;
}
.chip-figure small { color: inherit; font-size: 0.9em; font-weight: 400; }

.farmer { display: flex; flex-wrap: wrap; align-items: baseline; gap: 0 0.5rem; }
