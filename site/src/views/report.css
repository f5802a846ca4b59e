.report { display: grid; grid-template-columns: minmax(0, 1fr); gap: 1.75rem; max-width: 68rem; margin: 1rem auto; }
h2 { font-size: 2.2rem; }
.verdict { color: var(--foreground); font: 1.3rem/1.4 var(--font-heading); }
.empty + .questions { text-align: center; }

.measures { display: grid; grid-template-columns: repeat(auto-fit, minmax(min(22rem, 100%), 1fr)); gap: 1.25rem; }
.measure { display: grid; gap: 1rem; }
#waste { --ink: var(--water); }
#thirst { --ink: var(--thirst); }
.measure header { display: flex; align-items: center; gap: 1rem; }
.measure strong { color: var(--ink); font: 700 3.4rem/1 var(--font-heading); }

.axis { stroke: var(--input); }
.area { fill: var(--ink); opacity: 0.12; }
.line { fill: none; stroke: var(--muted-foreground); stroke-width: 1.5; stroke-linejoin: round; }
.line.you { stroke: var(--ink); stroke-width: 3; }
.line.nobody { stroke-dasharray: 2 4; }

dl { display: grid; grid-template-columns: 1fr auto; gap: 0.25rem 1rem; margin: 0; }
dt { display: flex; align-items: center; gap: 0.6rem; margin: 0; }
dt svg { flex: none; width: 1.5rem; }
dd { margin: 0; font-weight: 600; text-align: right; }
