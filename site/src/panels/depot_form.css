ul { display: grid; gap: 0.5rem; margin: 0; padding: 0; list-style: none; }
li { display: grid; grid-template-columns: 1fr 4.5rem; align-items: center; margin: 0; line-height: 1.3; }
small { display: block; color: var(--muted-foreground); }
