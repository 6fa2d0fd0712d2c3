header {
  display: grid;
  grid-template-columns: 1fr auto 1fr;
  align-items: center;
  gap: 0.25rem 1rem;
  padding: 0.45rem 1.25rem;
  border-bottom: 1px solid var(--edge);
  line-height: 1.25;
}

.act { display: grid; margin: 0; white-space: nowrap }
.act strong { font: 600 1.2rem / 1.25 var(--font-heading); color: var(--gold) }
small, dt { color: var(--haze); font-size: 0.68rem; letter-spacing: 0.1em; text-transform: uppercase }

.score { display: flex; justify-content: center; margin: 0; text-align: center }
.score div { min-width: 5.5rem; margin: 0 }
dd { margin: 0; font-size: 1.15rem; font-weight: 600; font-variant-numeric: tabular-nums }

.commands { display: flex; justify-content: end; gap: 0.15rem }
button { color: var(--cream); font-size: 1.1rem }
button:hover { background: var(--edge) }
button[aria-pressed="true"] { background: var(--gold); color: var(--night) }

@media (width < 720px) {
  header { grid-template-columns: minmax(0, 1fr) auto; column-gap: 0; padding-inline: 0.75rem }
  .act strong { font-size: 1rem }
  .score { grid-area: 2 / 1 / 3 / 3; justify-content: space-between }
  .score div { display: flex; align-items: baseline; gap: 0.4rem; min-width: 0 }
  .commands { gap: 0 }
  .crowded .act { display: none }
  .crowded .commands { grid-column: 1 / 3; justify-content: space-between }
  dd { font-size: 1rem }
}
