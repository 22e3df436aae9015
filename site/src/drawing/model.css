.model { position: absolute; inset: 0; width: 100%; height: 100%; cursor: ew-resize; touch-action: pan-y; user-select: none; }
path { stroke-linejoin: round; }
text { text-anchor: middle; dominant-baseline: central; }

.foot { fill: var(--path); }
.way { fill: none; stroke: var(--good); stroke-width: 70; stroke-linecap: round; stroke-dasharray: 0 180; }
.bank { fill: var(--timber); }
.paved { fill: var(--paving); }
.shadow { fill: black; fill-opacity: 0.17; }

.block path { fill: var(--obstacle); stroke: var(--timber); stroke-width: 14; }
.block .side { fill: var(--timber); }
.name { font-size: 240px; fill: var(--ink); stroke: var(--obstacle); stroke-width: 110; stroke-linejoin: round; paint-order: stroke; }

.open-end path { fill: var(--marker); fill-opacity: 0.75; stroke: var(--marker); stroke-width: 30; }
.open-end rect { fill: var(--marker); }
.open-end text { fill: #2b1d00; font-weight: 700; }
