.sections { display: grid; grid-template-columns: repeat(4, 1fr); gap: 0.375rem; }
.sections button { display: grid; grid-template-rows: 16px; grid-template-columns: 1fr; justify-items: center; gap: 0; height: auto; padding: 0.5rem 0.375rem 0.375rem; line-height: 1.4; }
.wedge { align-self: end; background: var(--primary-text); clip-path: polygon(0 0, 100% 100%, 0 100%); }
.slope-choice { display: flex; align-items: center; justify-content: space-between; margin-top: 0.5rem; }

.landings { display: grid; gap: 0.375rem; margin: 0; padding: 0; list-style: none; }
.landings li { display: flex; align-items: center; gap: 0.25rem; margin: 0; }
.landings li > div { flex: 1; line-height: 1.3; }
small { display: block; font-weight: 400; color: var(--muted-foreground); }
