path { fill: none }
.strand { stroke: #d9c8ff; stroke-width: 12; stroke-linecap: round }
.wire { stroke: currentColor; stroke-opacity: 0.4; stroke-width: 1.2 }
.rope { stroke: currentColor; stroke-width: 5; stroke-linecap: round }
.twist { stroke: #1a123666; stroke-width: 5; stroke-dasharray: 2 6 }
.halo { fill: currentColor; fill-opacity: 0.13 }
.ball { fill: currentColor }
text { fill: var(--night); font-size: 15px; font-weight: 700; text-anchor: middle; text-rendering: geometricPrecision }
