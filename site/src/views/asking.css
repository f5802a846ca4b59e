.asking { display: grid; gap: 0.4rem; outline: none; }
.asking:empty { display: none; }
.row { --gap: 0.6rem; }

.question {
  display: grid;
  grid-template-columns: auto 1fr;
  gap: 0.5rem;
  padding: 0.45rem 0.7rem;
  border-radius: 0.8rem 0.8rem 0.8rem 0.15rem;
  background: color-mix(in srgb, #f0bb62 28%, transparent);
  font-size: 0.85rem;
  line-height: 1.35;
}
.question :global(svg) { margin-top: 0.1rem; }

section { display: grid; grid-template-columns: minmax(0, 1fr); gap: 0.4rem; }
h2, p { margin: 0; }
h2 { font-size: 1.15rem; }

ul { display: grid; grid-template-columns: repeat(auto-fill, minmax(10rem, 1fr)); gap: 0.4rem; margin: 0; padding: 0; }
li {
  display: grid;
  margin: 0;
  padding: 0.35rem 0.7rem;
  border-radius: 0.8rem 0.8rem 0.15rem 0.8rem;
  background: var(--muted);
}
.outcome { color: var(--muted-foreground); }
.answered { background: color-mix(in srgb, #98c595 25%, transparent); }
.answered .outcome { color: inherit; font-weight: 600; }
