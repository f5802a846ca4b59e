.rain-week { display: grid; grid-template-columns: auto 1fr; align-items: center; gap: 3px 0.75rem; }
small { color: var(--muted-foreground); }

.days { display: grid; grid-auto-flow: column; grid-auto-columns: minmax(0, 1fr); gap: 2px; text-align: center; }
.days > :is(span, s) {
  border-radius: 4px;
  background-color: var(--tone);
  color: var(--on-tone, var(--muted-foreground));
  font-size: 0.78rem;
  line-height: 1.5rem;
}
.days > s { background-color: var(--secondary); text-decoration: line-through 2px var(--thirst); }
.dates > small { justify-self: center; width: min-content; white-space: normal; line-height: 1.2; }
.silent { outline: 1px dashed var(--input); outline-offset: -1px; }

.buttons { --gap: 0.4rem; }
.going { background: #f0bb62; color: #211c14; }
