/* Sizes follow the picture's, so that the words stay clear of the weights. */
.placard {
  position: absolute;
  left: calc(var(--centered) + 0.075 * var(--width));
  bottom: calc(50% - 0.2 * var(--width));
  display: grid;
  justify-items: start;
  gap: 0.8em;
  font-size: max(0.8rem, 0.0125 * var(--width));
}

h1, h2 { margin: 0; color: var(--gold); font: 600 3.6em / 1 var(--font-heading) }
h1 small { display: block; color: var(--cream); font-size: 0.48em; font-style: italic; letter-spacing: 0 }
p { max-width: 29em; margin: 0; color: #d9d0f0; line-height: 1.4 }
button { height: auto; padding: 0.65em 1.5em; border-radius: 2em; font-size: 1.05em; font-weight: 700 }

ul { display: grid; gap: 0.4em; margin: 0; padding: 0 }
li { display: flex; align-items: center; margin: 0 }
li span { display: flex; gap: 0.25em; width: 4.2em; margin-right: 0.8em }
kbd { flex: 1; height: auto; color: var(--cream); font-size: 0.9em; text-align: center }

@container (width < 1000px) and (aspect-ratio < 1.9) {
  .placard {
    inset: auto 0 0;
    padding: 2.5rem 1.25rem 1rem;
    background: linear-gradient(#0e092000, #0e0920e6 2.5rem);
    font-size: 0.92rem;
  }

  h1, h2 { font-size: 2.6em }
}

@media (width < 640px) {
  ul { display: none }

  /* "Second chance" has to fit beside the overhead view. */
  h2 { font-size: min(2.6em, 8.5vw) }
}

@media (height < 560px) {
  .placard { left: 1.25rem }
  h1, h2 { font-size: 2.2em }
  h1 + p, ul { display: none }
}

/* Here the camera moves up and down, so the words keep to the corner that has only wires. */
@media (height < 500px) and (orientation: landscape) {
  .waiting { inset: 1.25rem 2.75rem auto auto; justify-items: end; gap: 0.3em }
  h2 { font-size: 1.8em }
}
