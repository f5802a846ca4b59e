.asking { display: grid; gap: 0.4rem; outline: none; }
.asking:empty { display: none; }
.row { --gap: 0.6rem; }

.question {
  display: grid;
  grid-template-columns: auto 1fr;
  gap: 0.5rem;
  padding: 0.45rem 0.7rem;
  border-radius: 0.8rem 0.8rem 0.8rem 0.15rem;
  background: color-mix(in srgb, #f0bb62 28%, transparent);
  font-size: 0.85rem;
  line-height: 1.35;
}
.question :global(svg) { margin-top: 0.1rem; }
