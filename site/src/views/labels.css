.chip-figure {
  padding: 0.1rem 0.55rem;
  border-radius: 1rem;
  background-color: var(--tone);
  color: var(--on-tone);
  font-size: 0.8rem;
  font-weight: 600;
  white-space: nowrap;
}
.chip-figure small { color: inherit; font-size: 0.9em; font-weight: 400; }
