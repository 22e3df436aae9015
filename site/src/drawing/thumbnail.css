svg { display: block; width: 5.5rem; height: 5.5rem; }
path { vector-effect: non-scaling-stroke; }
.lawn { fill: var(--lawn); }
.obstacle { fill: var(--obstacle); }
.paved { fill: color-mix(in srgb, var(--paving) 70%, var(--steel)); }
.way { fill: none; stroke: var(--good); stroke-width: 2; stroke-linecap: round; stroke-dasharray: 0 4; }
.deck { fill: var(--deck); stroke: var(--steel); stroke-width: 0.75; }
.deck.added { fill: var(--ghost); stroke: var(--front-door); }
