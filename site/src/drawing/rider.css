path { fill: none; stroke-linecap: round; stroke-linejoin: round; }
circle { fill: #a9714b; }
.wheel { fill: rgb(255 255 255 / 0.35); stroke: light-dark(#1d252d, #0c0f12); stroke-width: 55; }
.trousers { stroke: #2d4a75; stroke-width: 170; }
.coat { stroke: #e0562f; stroke-width: 290; }
.arm { stroke: #c4431f; stroke-width: 100; }
