path { fill: none; stroke-linecap: round; stroke-linejoin: round }
.legs { stroke: white; stroke-width: 4.2 }
.arms { stroke: #ffdcc0; stroke-width: 3.2 }
.leotard { stroke: #ff3d6e; stroke-width: 8.5 }
.face { fill: #ffdcc0 }
.hair { fill: #c9622e }
.streamer { stroke: var(--gold); stroke-width: 1.8 }

/* A dark edge keeps her clear of the ropes behind her. */
.outline path { stroke: var(--night); stroke-width: 7.5 }
.outline .leotard { stroke-width: 12 }
.outline circle { stroke: var(--night); stroke-width: 3.5 }
