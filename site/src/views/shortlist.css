section { display: grid; grid-template-columns: minmax(0, 1fr); gap: 0.4rem; outline: none; }
header { display: flex; flex-wrap: wrap; align-items: center; justify-content: space-between; gap: 0.2rem 0.75rem; }
h2, p { margin: 0; }
h2 { font-size: 1.15rem; }

.fold { justify-self: start; }

@media (max-width: 40rem) {
  #shortlist :global(.farmer) { flex-direction: column; }
  #shortlist :global(:is(th, td)) { padding-inline: 0.3rem; }
}
