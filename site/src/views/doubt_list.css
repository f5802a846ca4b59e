section { display: grid; grid-template-columns: minmax(0, 1fr); gap: 0.4rem; outline: none; }
header { display: flex; flex-wrap: wrap; align-items: center; justify-content: space-between; gap: 0.2rem 0.75rem; }
h2, p { margin: 0; }
h2 { font-size: 1.15rem; }

.farmer { display: flex; flex-wrap: wrap; align-items: baseline; gap: 0 0.5rem; }
.fold { justify-self: start; }

ul { display: grid; grid-template-columns: repeat(auto-fill, minmax(10rem, 1fr)); gap: 0.4rem; margin: 0; padding: 0; }
li {
  display: grid;
  margin: 0;
  padding: 0.35rem 0.7rem;
  border-radius: 0.8rem 0.8rem 0.15rem 0.8rem;
  background: var(--muted);
}
.outcome { color: var(--muted-foreground); }
.answered { background: color-mix(in srgb, #98c595 25%, transparent); }
.answered .outcome { color: inherit; font-weight: 600; }

@media (max-width: 40rem) {
  #shortlist .farmer { flex-direction: column; }
  #shortlist :global(:is(th, td)) { padding-inline: 0.3rem; }
}
