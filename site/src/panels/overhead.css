.overhead {
  position: absolute;
  inset: calc(50% - 0.2 * var(--width)) calc(var(--centered) + 0.035 * var(--width)) auto auto;
  width: calc(0.145 * var(--width));
  margin: 0;
  font-size: max(0.62rem, 0.0105 * var(--width));
}

.large {
  inset: auto auto calc(50% - 0.205 * var(--width)) calc(var(--centered) + 0.06 * var(--width));
  width: calc(0.25 * var(--width));
}

svg { display: block; width: 100%; overflow: visible }
path { fill: none; stroke: #d9c8ff; stroke-width: 3 }
figcaption { display: grid; margin-top: 0.4em; color: var(--haze); font-size: 1em; text-align: center }
strong { color: var(--cream); font: italic 1.5em var(--font-heading) }

@container (width < 1000px) and (aspect-ratio < 1.9) {
  .overhead {
    inset: auto 0.5rem 0 auto;
    width: 7rem;
    z-index: 1;
  }

  .large { inset: auto auto 2.5rem 1.5rem }
}

@container (height < 300px) {
  .overhead:not(.large) { opacity: 0 }
}

/* Here the camera moves up and down, so this keeps to the corner. */
@media (height < 500px) and (orientation: landscape) {
  .large { inset: auto auto 0.25rem 2.75rem; width: min(7rem, 46cqh); font-size: 0.62rem; white-space: nowrap }
  :global(.close) .overhead:not(.large) { opacity: 0 }
}
