.belt { width: min(100%, 34rem); height: auto; filter: drop-shadow(0 10px 14px #0008) }
.strap { fill: #17110f; stroke: #b47a1c; stroke-width: 2 }
.stitches { stroke: #8a6a3a; stroke-width: 1.5; stroke-dasharray: 5 4 }
.plate { fill: url(#gold); stroke: #8a5a12; stroke-width: 1.5 }
.beads { fill: none; stroke: #8a5a12; stroke-width: 4; stroke-dasharray: 0 9; stroke-linecap: round }
.relief { fill: #5e3a08 }
.banner { fill: #7f1d2d; stroke: #fdeeb0; stroke-width: 2 }
text { text-anchor: middle; font-family: var(--font-heading); font-weight: 700 }
.engraving { fill: #fff3c9; dominant-baseline: central; text-transform: uppercase }
.caption { font-size: 14px; letter-spacing: 2px }
