path { stroke-linejoin: round; }

.piece { --line: var(--steel); }
.piece.ghost { --line: var(--front-door); --deck: var(--ghost); --landing: var(--ghost); }
.piece.faulty { --line: var(--bad); --deck: var(--faulty-deck); --landing: var(--faulty-deck); }
.legs { stroke: var(--line); stroke-width: 55; }
.edge { fill: var(--line); }
.deck { fill: var(--deck); stroke: var(--line); stroke-width: 16; }
.landing .deck { fill: var(--landing); }
.treads { stroke: var(--line); stroke-width: 12; stroke-opacity: 0.25; }
.rails { fill: none; stroke: var(--line); stroke-width: 32; stroke-linecap: round; }
text { fill: var(--ink); stroke: var(--deck); stroke-width: 60; paint-order: stroke; font-size: 300px; font-weight: 700; text-anchor: middle; dominant-baseline: central; }
