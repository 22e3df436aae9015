ul { display: grid; margin: 0; padding: 0; list-style: none; }
li { margin: 0; }

.checks { grid-template-columns: 1fr 1fr; gap: 0.25rem 0; margin-top: 0.75rem; padding-top: 0.75rem; border-top: 1px solid var(--border); }
.checks li { position: relative; display: flex; align-items: center; gap: 0.375rem; }
.checks :global(svg) { flex: none; width: 1.1em; height: 1.1em; }
.is-passes :global(svg) { color: var(--good); }
.is-broken { color: var(--bad); font-weight: 600; }
.is-waiting { color: var(--muted-foreground); }

.problems li { margin-top: 0.5rem; padding: 0.375rem 0.625rem; border-radius: var(--radius); background: color-mix(in srgb, var(--bad) 11%, transparent); overflow-wrap: anywhere; }
