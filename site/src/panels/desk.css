.desk {
  display: grid;
  grid-template: "arrows forecast leap" / auto minmax(0, 46rem) auto;
  align-items: center;
  justify-content: center;
  gap: 0.75rem 2rem;
  padding: 0.5rem 1.25rem 0.9rem;
  user-select: none;
  -webkit-user-select: none;
}

.arrows {
  grid-area: arrows;
  display: grid;
  grid-template: "left up right" 2.5rem "left down right" 2.5rem / 3.2rem 3.2rem 3.2rem;
  gap: 0.3rem;
}

.pad {
  display: grid;
  place-content: center;
  height: auto;
  min-height: 0;
  border: 1px solid var(--edge);
  border-radius: 0.7rem;
  background: var(--panel);
  font-size: 1.2rem;
  touch-action: none;
}

.pad-left { grid-area: left }
.pad-right { grid-area: right }
.pad-up { grid-area: up }
.pad-down { grid-area: down }

.pad-let_go {
  grid-area: leap;
  width: 9rem;
  height: 5.3rem;
  border-color: var(--gold);
  color: var(--gold);
  font: 600 1.4rem var(--font-heading);
}

.pad.held { background: var(--gold); color: var(--night) }
.with-coach .advice { color: var(--orchid) }
.with-coach .pad.held { border-color: var(--orchid); background: var(--orchid) }

.forecast { grid-area: forecast }
.advice { margin: 0 0 0.4rem; text-align: center }

.lanes { display: grid; grid-template-columns: auto minmax(0, 1fr); align-items: center; column-gap: 0.6rem }
.lane-label { color: var(--haze); font-size: 0.75rem; text-align: right }
.lane-label.chosen { color: var(--gold) }

.lane {
  width: 100%;
  height: 1.3rem;
  padding-block: 3px;
  border-left: 3px solid var(--cream);
  background: #150e2d;
}

.lane.chosen { background: #2a1f52 }
.green { fill: #427f78 }
.blue { fill: #4272b8 }
.chosen .green { fill: var(--mint) }
.chosen .blue { fill: var(--sky) }

/* Here some advice takes two lines, and the stage mustn't change size with it. */
@media (width < 730px), (width < 860px) and (height >= 500px) {
  .advice { min-height: 2lh; align-content: center }
}

@media (width < 640px) {
  .desk { column-gap: 0.5rem; padding-inline: 0.75rem }
  .advice { font-size: 0.9rem }
  .pad-let_go { width: 6rem }
}

/* A sideways phone has no room for a second row. */
@media (width < 568px), (width < 640px) and (height >= 500px) {
  .desk { grid-template: "forecast forecast" "arrows leap" / 1fr auto }
  .pad-let_go { width: 7.5rem }
}

@media (height < 500px) {
  .desk { column-gap: 1rem; padding-block: 0.3rem }
  .advice { margin-bottom: 0.2rem; font-size: 0.8rem }
}
