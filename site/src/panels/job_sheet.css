.sheet { max-width: 90rem; margin-inline: auto; padding: 1.25rem 1rem 3rem; }
header { display: flex; align-items: center; justify-content: space-between; gap: 1rem; }
h2 { margin: 0; font-size: 1.4rem; overflow-wrap: anywhere; }
h3 { margin: 1rem 0 0.5rem; font-size: 1rem; }
.standing { margin: 0.25rem 0 0; color: var(--bad); }
.standing.ready { color: var(--good); }
.shifted { margin: 0.25rem 0 0; }

.tables { display: flex; flex-wrap: wrap; gap: 0 2rem; }
.parts { flex: 1 1 24rem; min-width: 0; }
.legs { flex: 2 1 48rem; min-width: 0; }
.legs p, .works p { margin: 0.5rem 0 0; }
.works { flex: 0 1 52rem; min-width: 0; }
dl { display: flex; flex-wrap: wrap; gap: 0.5rem 2rem; margin: 0 0 0.5rem; }
dt, dd { margin: 0; }
dd { font-size: 1.1rem; font-weight: 600; }
.parts :global(td) { white-space: normal; }
small { color: var(--muted-foreground); }

@media screen {
  .drawings { display: none; }
}

@media print {
  .drawings { margin-top: 0.5rem; break-inside: avoid; }
  .from-above { height: 11cm; }
  .sheet { padding: 0.5rem 0 0; }
  button { display: none; }
  .tables { display: block; }
  .parts, .works { break-inside: avoid; }
  .sheet :global(:is(th, td)) { height: auto; padding-block: 0.2rem; font-size: 9pt; }
}
