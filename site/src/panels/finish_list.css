#finishes { outline: none; }
.skeleton { height: 6.5rem; }
.no-finish p { margin: 0 0 0.5rem; color: var(--muted-foreground); }
.looking { margin-bottom: 0.75rem; }

.offer { display: flex; align-items: center; gap: 0.75rem; width: 100%; margin-top: 0.5rem; padding: 0.5rem; border: 1px solid var(--border); border-radius: var(--radius); background: var(--card); text-align: start; cursor: pointer; }
.offer:hover { border-color: var(--primary); box-shadow: 0 0 0 1px var(--primary); }
.about { display: grid; flex: 1; gap: 0.125rem; line-height: 1.3; }
.about small { color: var(--muted-foreground); }
.merits { display: flex; flex-wrap: wrap; gap: 0.25rem; margin-top: 0.125rem; }

.done { margin-top: 1rem; padding: 0.875rem; border-radius: var(--radius); background: color-mix(in srgb, var(--good) 12%, transparent); }
.done h2 { margin: 0; color: var(--good); }
.done p { margin: 0.375rem 0 0; }
.done button { width: 100%; margin-top: 0.75rem; }
