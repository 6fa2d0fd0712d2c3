.tails { fill: #eda43a }
.loops { fill: var(--gold) }
.knot { fill: var(--cream) }

.ribbon { opacity: 0.4; transition: opacity 0.3s }
.ribbon > * { scale: 0.65; transition: scale 0.3s }
.next { opacity: 1 }
.next > * { scale: 1 }
.halo { fill: none }
.next .halo { fill: #1a1236b0; stroke: #ffcf6b99; stroke-width: 1.5 }

text {
  fill: var(--gold);
  stroke: var(--night);
  stroke-width: 4;
  paint-order: stroke;
  font: 700 20px var(--font-heading);
  text-anchor: middle;
}

/* A ribbon that can't be taken yet is an empty outline, with no gold in it. */
.locked :is(.tails, .loops, .knot) { fill: var(--panel); stroke: var(--haze); stroke-width: 1.5 }
.locked.next .halo { stroke: var(--haze); stroke-dasharray: 4 6.6 }
.locked text { fill: var(--haze) }

.burst {
  fill: none;
  stroke: var(--gold);
  stroke-width: 9;
  stroke-dasharray: 2 12.1;
  opacity: 0;
  animation: burst 0.6s ease-out;
}

@keyframes burst {
  from { opacity: 1; scale: 0.6 }
  to { scale: 2.6 }
}
