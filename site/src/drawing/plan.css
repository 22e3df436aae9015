.plan { display: block; width: 100%; height: 100%; }
path, circle { vector-effect: non-scaling-stroke; stroke-linejoin: round; }
text { text-anchor: middle; dominant-baseline: central; fill: var(--ink); }

.lawn { fill: var(--lawn); }
.shade { fill: var(--lawn-shade); }
.fence { fill: none; stroke: var(--timber); stroke-width: 4; }
.gateway { stroke: var(--paper); stroke-width: 6; }
.sweep { fill: none; stroke: var(--timber); stroke-width: 1.5; }
.sweep.door { stroke: var(--front-door); stroke-width: 2; }
.floor { fill: var(--floor); }
.wall { fill: var(--brick); }

.peg circle { fill: var(--lawn-ink); }
.peg text { fill: var(--lawn-ink); }
.obstacle path { fill: var(--obstacle); stroke: var(--timber); stroke-width: 1; }

.piece .deck { fill: var(--deck); stroke: var(--steel); stroke-width: 1.5; }
.piece.landing .deck { fill: var(--landing); }
.treads { fill: none; stroke: var(--steel); stroke-opacity: 0.2; }
.piece .number { font-size: 280px; font-weight: 700; }
.piece .slope { font-size: 175px; }
.piece.ghost .deck { fill: var(--ghost); fill-opacity: 0.85; stroke: var(--front-door); stroke-dasharray: 5 3; }
.piece.faulty .deck { fill: var(--faulty-deck); stroke: var(--bad); stroke-width: 2.5; }
.turning { fill: none; stroke: var(--steel); stroke-dasharray: 3 4; stroke-opacity: 0.7; }

.open-end path { stroke: var(--marker); stroke-width: 5; stroke-linecap: round; }
.open-end rect { fill: var(--marker); }
.open-end text { fill: #2b1d00; font-weight: 700; }

.foot { fill: var(--path); stroke: var(--good); stroke-width: 1.5; stroke-dasharray: 5 4; }
.foot.faulty { fill: var(--faulty-deck); fill-opacity: 0.6; stroke: var(--bad); }
.swathe { fill: none; stroke: var(--path); stroke-linecap: square; stroke-linejoin: miter; vector-effect: none; }
.way { fill: none; stroke: var(--good); stroke-width: 3; stroke-linecap: round; stroke-dasharray: 0 8; }

.kerb { stroke: var(--steel); stroke-width: 2; }
.paved { fill: var(--paving); }
.pad { fill: none; stroke: var(--steel); stroke-width: 1.5; }
.pad.faulty { stroke: var(--bad); stroke-width: 3; }
.paving text { font-size: 220px; font-weight: 700; }
