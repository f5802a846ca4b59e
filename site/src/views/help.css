.welcome {
  display: grid;
  gap: 0.4rem;
  padding: 0.8rem 1rem;
  background: color-mix(in srgb, #f0bb62 22%, transparent);
}

.welcome b { display: inline-block; width: 1.2em; border-radius: 50%; background: #b3261e; color: #fff; line-height: 1.2; text-align: center; }

.guide { width: min(42rem, 100vw - 2rem); max-width: none; }
h2 { font-size: 1.5rem; outline: none; }
.topics { display: grid; grid-template-columns: auto 1fr; gap: 0.7rem 1.25rem; }
.topics dt { margin: 0; color: var(--water); font-size: inherit; font-weight: 600; }
.topics dd { margin: 0; }
