.soil { fill: light-dark(#9c7b58, #4c3c2b); }
.soil.side { fill: light-dark(#86684a, #3e3123); }
.lawn { fill: var(--lawn); }
.shade { fill: var(--lawn-shade); }
.wall { fill: var(--brick); }
.mortar { stroke: white; stroke-opacity: 0.14; stroke-width: 14; }
.trim { fill: light-dark(#fbf8f1, #cfcabf); }
.door { fill: #1560a8; }
.glass { fill: light-dark(#b7d6e6, #f3d489); }
.brass { fill: var(--marker); }
.pickets { fill: none; stroke: var(--timber); stroke-width: 42; stroke-linecap: round; stroke-opacity: 0.8; }
.gable { fill: color-mix(in srgb, var(--brick) 78%, black); }
.roof { fill: light-dark(#66707c, #3a424c); }
