.overhead {
  position: absolute;
  inset: calc(50% - 0.2 * var(--width)) calc(var(--centered) + 0.035 * var(--width)) auto auto;
  width: calc(0.145 * var(--width));
  margin: 0;
  font-size: max(0.62rem, 0.0105 * var(--width));
}

.large {
  inset: auto auto calc(50% - 0.205 * var(--width)) calc(var(--centered) + 0.06 * var(--width));
  width: calc(0.25 * var(--width));
}

svg { display: block; width: 100%; overflow: visible }
path { fill: none; stroke: #d9c8ff; stroke-width: 3 }
figcaption { display: grid; margin-top: 0.4em; color: var(--haze); font-size: 1em; text-align: center }
strong { color: var(--cream); font: italic 1.5em var(--font-heading) }

@container (width < 1000px) and (aspect-ratio < 1.9) {
  .overhead { inset: auto 0.5rem 0 auto; width: 7rem }
}

/* These are the two smaller layouts in stage.css, with this below the picture or beside it. */
@container ((width < 1000px) and (aspect-ratio < 1.9)) or (height < 440px) {
  :global(.makes-room) .overhead { inset: auto 0.5rem 0 auto; width: 7rem; font-size: 0.62rem; white-space: nowrap }
}

@media (orientation: landscape) {
  @container (height < 440px) {
    :global(.makes-room) .overhead { position: static; justify-self: center; width: min(7rem, 85%) }
  }
}

@container (height < 300px) {
  .overhead:not(.large) { display: none }
}
