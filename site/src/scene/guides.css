.takeoff { fill: var(--gold); stroke: var(--night); stroke-width: 2 }

.arc { fill: none; stroke: #fff3dcb0; stroke-width: 3.5; stroke-linecap: round }
.arc path { stroke-dasharray: 0 10 }
.arc circle { stroke-width: 2.5 }
.arc.open { stroke: var(--mint); stroke-width: 6 }
.arc.nearer { stroke: var(--sky); stroke-width: 5 }
.arc.doomed { stroke: var(--coral) }

.trail { fill: none; stroke: #fff3dc59; stroke-width: 2.5 }
.trail.doomed { stroke: #ff7a8a59 }
