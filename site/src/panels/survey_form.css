.levels { display: grid; grid-template-columns: auto repeat(3, minmax(0, 1fr)); align-items: center; gap: 0.375rem; }
.levels span { padding-inline-end: 0.25rem; font-size: 0.85rem; color: var(--muted-foreground); }

.whole { grid-column: 1 / -1; }
.obstacle { margin-bottom: 0.75rem; padding-bottom: 0.75rem; border-bottom: 1px solid var(--border); }
.obstacle .whole { display: flex; gap: 0.25rem; }
.obstacle .whole input { flex: 1; font-weight: 600; }
.address { margin-top: 0.75rem; }
