.gauge { --tone: var(--primary-text); font-variant-numeric: tabular-nums; }
.gauge.finished { --tone: var(--good); }
.gauge.faulty { --tone: var(--bad); }
.headline { margin: 0; }
.headline strong { font-size: 2.25rem; line-height: 1.1; letter-spacing: -0.02em; color: var(--tone); }

.bar { height: 0.5rem; margin: 0.5rem 0; overflow: hidden; border-radius: 1rem; background: var(--border); }
.bar div { height: 100%; background: var(--tone); transition: width 0.3s; }

.sum { display: block; margin: 0; color: var(--muted-foreground); }
.sum div { display: flex; justify-content: space-between; }
dt, dd { margin: 0; font-size: 0.85rem; font-weight: 400; }
