.review {
  display: grid;

  /* 46rem holds the narrowest chart, with the padding of its box. */
  grid-template-columns: 15rem minmax(0, max(46rem, 122dvh));
  justify-content: center;
  gap: 1rem 2rem;
  padding: 0.75rem 1.25rem 1rem;
}

.summary { display: grid; align-content: center; gap: 0.8rem }
h2 { margin: 0; color: var(--gold); font-size: 2rem; line-height: 1.1; outline: none }
dl { display: grid; grid-template-columns: 1fr auto; gap: 0.25rem; margin: 0 }
dt { margin: 0; color: var(--haze); font-size: 1em }
dd { margin: 0; font-weight: 600; font-variant-numeric: tabular-nums; text-align: right }
ul { margin: 0; padding: 0.6rem 0 0; border-top: 1px solid var(--edge); color: var(--haze); list-style: none }
.earned { color: var(--gold) }
.coached { margin: 0; color: var(--orchid); line-height: 1.3 }
.buttons { display: grid; grid-template-columns: 1fr 1fr; gap: 0.5rem }

.chart-box { padding: 0.6rem 0.8rem; border: 1px solid var(--edge); border-radius: 0.7rem; background: var(--panel) }
.scrubber { display: flex; flex-wrap: wrap; align-items: center; gap: 0.4rem 0.8rem }
input { flex: 1 1 9rem; width: auto; accent-color: var(--gold) }

@media (width < 900px) {
  .review { grid-template-columns: minmax(0, 1fr); padding-inline: 0.75rem }
  .summary { grid-template-columns: 1fr auto; font-size: 0.8rem }
  h2, .coached, .buttons { grid-column: 1 / 3 }
  h2 { font-size: 1.5rem }
  ul { padding: 0; border: 0 }
}
