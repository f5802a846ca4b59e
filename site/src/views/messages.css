.conversation { display: grid; gap: 0.4rem; outline: none; }

.sms {
  --ink: var(--muted-foreground);
  display: grid;
  grid-template-columns: auto 1fr;
  gap: 0.5rem;
  margin: 0;
  padding: 0.45rem 0.7rem;
  border: 1px dashed color-mix(in srgb, var(--ink) 60%, transparent);
  border-radius: 0.8rem 0.8rem 0.8rem 0.15rem;
  background: color-mix(in srgb, var(--ink) 5%, transparent);
  font-size: 0.85rem;
  line-height: 1.35;
}
.sms :global(svg) { margin-top: 0.1rem; color: var(--ink); }
.sms.irrigate { --ink: var(--water); }
.sms.irrigate :global(svg) { fill: currentColor; }
.sms.correction { --ink: var(--thirst); }
.sms.sent { border-color: transparent; background: color-mix(in srgb, var(--ink) 16%, transparent); }

.choices { --gap: 0.4rem; min-height: 1.75rem; }
.receipt { display: inline-flex; align-items: center; gap: 0.3rem; color: var(--success); font-size: 0.8rem; }
