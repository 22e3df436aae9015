header { display: flex; align-items: baseline; justify-content: space-between; }
.pieces { display: grid; gap: 0.25rem; margin: 0; padding: 0; list-style: none; outline: none; }
li { display: grid; grid-template-columns: 1.25rem 1fr 5.75rem auto; align-items: center; gap: 0.25rem; margin: 0; }
b { font-variant-numeric: tabular-nums; }
small { color: var(--muted-foreground); }
.faulty :is(b, .name, small) { color: var(--bad); }
