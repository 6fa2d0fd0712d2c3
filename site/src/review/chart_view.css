.legend { display: flex; flex-wrap: wrap; align-items: center; gap: 0.1rem 1rem; color: var(--haze); font-size: 0.8rem }
.legend h3 { flex: 1 0 auto; margin: 0; color: var(--cream); font-size: 1.1rem }
.legend span { display: flex; align-items: center; gap: 0.35rem }
.legend svg { width: 1.5rem }

.sheet { display: grid; grid-template-columns: minmax(0, 1fr); min-width: 44rem; color: var(--haze); user-select: none }
.chart { grid-area: 1 / 1; width: 100%; cursor: ew-resize }
.lane-names { grid-area: 1 / 1; position: sticky; left: 0; overflow: visible; pointer-events: none }
.lane-names rect { fill: var(--panel) }

/* Where the whole chart fits, a finger drags through time, since there's nothing to scroll. */
@container (width >= 44rem) {
  .chart { touch-action: pan-y pinch-zoom }
}

path { fill: none; stroke-linecap: round; stroke-linejoin: round }
.rule { stroke: var(--edge) }
.swings { stroke: currentColor; stroke-opacity: 0.5; stroke-width: 1.2 }
.ride, .leap { stroke: white; stroke-width: 2.6 }
.coached { stroke: var(--orchid); stroke-width: 3.6; stroke-dasharray: 0 5 }
.fall { stroke: var(--coral); stroke-width: 2; stroke-dasharray: 4 4 }
.missed { fill: #6ff0c266; stroke: var(--mint) }
.prize { fill: var(--gold); stroke: var(--panel) }
.cursor { stroke: var(--gold); stroke-width: 1.5 }

text { fill: currentColor; font-size: 11.5px; text-anchor: middle; dominant-baseline: central }
.lane-name { text-anchor: end }
.formation { font: italic 13px var(--font-heading) }
.ribbon-mark text { fill: var(--night); font-size: 10px; font-weight: 700 }
