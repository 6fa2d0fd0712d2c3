.mast, .mast-bands, .strut, .beam { fill: none; stroke-linejoin: round }
.mast { stroke: #6a5596; stroke-width: 7 }
.mast-bands { stroke: #b8456b; stroke-width: 7; stroke-dasharray: 22 }
.strut { stroke: #5d4b88; stroke-width: 1.5 }
.beam { stroke: #7a66a8; stroke-width: 3.5; stroke-linecap: round }
.brass { fill: var(--gold) }
.valance { fill: #d8466c }
.bulb { fill: #fff0c4 }
.bulb-glow { fill: #ffcf6b2b }
.mesh { stroke: #8572b580 }
.net { stroke: #8572b5; stroke-width: 1.5 }
.back-row { fill: #1d123b }
.front-row { fill: var(--night) }
