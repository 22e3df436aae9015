.profile { display: block; flex: none; width: 100%; max-height: 9.5rem; border-top: 1px solid var(--border); font-size: 12px; }
text { fill: var(--ink); text-anchor: middle; }
.earth { fill: var(--lawn); }
.wall { fill: var(--brick); }
.leg { stroke: var(--steel); stroke-width: 1.25; }
.deck { stroke: var(--steel); stroke-width: 4; stroke-linecap: round; }
.span text { font-weight: 700; }
.ghost :is(.deck, .leg) { stroke: var(--front-door); stroke-opacity: 0.6; }
.faulty .deck { stroke: var(--bad); }
.remaining path { stroke: var(--marker); stroke-width: 4; }
.remaining text { text-anchor: start; dominant-baseline: central; font-weight: 700; }
.paved { fill: none; stroke: var(--steel); stroke-width: 2; }
.paving rect { stroke: var(--steel); stroke-width: 0.5; }
.paving text { text-anchor: start; }
.caption { text-anchor: end; font-size: 0.875em; fill: var(--lawn-ink); }

@media screen and (width < 66rem) {
  .profile { max-height: 6.5rem; font-size: 15px; }
}
