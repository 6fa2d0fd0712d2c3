header {
  position: relative;
  display: grid;
  grid-template-columns: 1fr auto 1fr;
  align-items: center;
  gap: 0.25rem 1rem;
  padding: 0.45rem 1.25rem;
  border-bottom: 1px solid var(--edge);
  line-height: 1.25;
}

.act { display: grid; margin: 0; white-space: nowrap }
.act strong { font: 600 1.2rem / 1.25 var(--font-heading); color: var(--gold) }
small, dt { color: var(--haze); font-size: 0.68rem; letter-spacing: 0.1em; text-transform: uppercase }

.score { display: flex; justify-content: center; margin: 0; text-align: center }
.score div { min-width: 5.5rem; margin: 0 }
dd { margin: 0; font-size: 1.15rem; font-weight: 600; font-variant-numeric: tabular-nums }

/* This sits on the bar's lower edge, so that nothing moves when it comes. */
.coached {
  position: absolute;
  top: calc(100% - 0.4rem);
  left: 50%;
  z-index: 1;
  translate: -50%;
  margin: 0;
  padding: 0.05rem 0.6rem;
  border-radius: 1rem;
  background: var(--orchid);
  color: var(--night);
  font-size: 0.8rem;
  font-weight: 600;
}

.commands { display: flex; justify-content: end; gap: 0.15rem }
button { color: var(--cream); font-size: 1.1rem }
button:hover { background: var(--edge) }
button[aria-pressed="true"] { background: var(--gold); color: var(--night) }
button[aria-disabled="true"] { background: none; opacity: 0.4 }
button:not(.icon) { padding-inline: 0.4rem; border: 1px solid var(--orchid); font-size: 0.8rem }
button:not(.icon)[aria-pressed="true"] { background: var(--orchid) }

/* A tap and a thumb that's down elsewhere mustn't be taken for a pinch. */
:global(.crossing) button { touch-action: none }

/* The buttons are larger on a touch screen, and get narrower where they wouldn't fit. */
@media (width < 1000px) {
  :global(.crossing) header { grid-template-columns: minmax(max-content, 1fr) auto minmax(0, max-content) }
  .icon { flex-shrink: 1; min-width: 0 }
}

@media (width < 860px) {
  header { column-gap: 0.5rem; padding-inline: 0.75rem }
  .score div { min-width: 4.4rem }
}

@media (width < 720px) {
  header { grid-template-columns: minmax(max-content, 1fr) auto minmax(0, max-content) }
  :global(.crossing) header { grid-template-columns: auto minmax(0, 1fr) }
  :global(.crossing) .act { display: none }
  :global(.crossing) .commands { justify-content: space-between }
  .commands { gap: 0 }
  .act strong, dd { font-size: 1rem }
}

/* In a small window she can leap up to the middle of the bar, but not to its right end. */
@media (width < 720px), (height < 680px) {
  .coached { right: 0.75rem; left: auto; translate: none }
}

/* Where the camera moves up and down she can, so this keeps to the words' side of the stage. */
@media (height < 500px) {
  .coached { right: auto; left: 0.75rem }
}

/* A sideways phone has no room for a second row. */
@media (width < 568px), (width < 720px) and (height >= 500px) {
  header, :global(.crossing) header { grid-template-columns: minmax(0, 1fr) auto; column-gap: 0 }
  .score { grid-area: 2 / 1 / 3 / 3; justify-content: space-between }
  .score div { display: flex; align-items: baseline; gap: 0.4rem; min-width: 0 }
  :global(.crossing) .commands { grid-column: 1 / 3 }
}
