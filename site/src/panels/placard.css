/* Sizes follow the picture's, so that the words stay clear of the weights. */
.placard {
  position: absolute;
  left: calc(var(--centered) + 0.06 * var(--width));
  bottom: calc(50% - 0.218 * var(--width));
  display: grid;
  justify-items: start;
  gap: 0.8em;
  font-size: max(0.75rem, 0.0125 * var(--width));
}

/* Where the small print can't get any smaller, the heading gives way. */
h1, h2 { margin: 0; color: var(--gold); font: 600 min(3.6em, 0.07 * var(--width) - 1.6rem) / 1 var(--font-heading) }
h1 small { display: block; color: var(--cream); font-size: 0.48em; font-style: italic; letter-spacing: 0 }
p { max-width: 29em; margin: 0; color: #d9d0f0; line-height: 1.4 }
button { height: auto; padding: 0.65em 1.5em; border-radius: 2em; font-size: 1.05em; font-weight: 700 }

ul { display: grid; gap: 0.4em; margin: 0; padding: 0 }
li { display: flex; align-items: center; margin: 0 }
li span { display: flex; gap: 0.25em; width: 4.2em; margin-right: 0.8em }
kbd { flex: 1; height: auto; color: var(--cream); font-size: 0.9em; text-align: center }

/* These are the two smaller layouts in stage.css, with the words below the picture or beside it. */
@container ((width < 1000px) and (aspect-ratio < 1.9)) or (height < 440px) {
  .placard {
    position: static;
    align-content: center;
    gap: 0.6em;
    padding: 0.5rem 1.25rem 0.75rem;
    background: linear-gradient(#0e092000, #0e0920e6 1rem);
    font-size: 0.85rem;
  }

  h1 { font-size: 2.3em }
  h2 { font-size: 1.9em }
  button { margin-top: 0.5em }
  .waiting { gap: 0.3em; padding-block: 0 }
  ul { display: none }
}

/* A wide band takes two columns, so that it leaves more height to the picture. */
@container (640px <= width < 1000px) and (aspect-ratio < 1.9) and (height >= 440px) {
  .placard { grid-template-columns: auto auto; justify-content: start; align-items: center; column-gap: 1.5rem; padding-right: 7.5rem }
  h1, ul { grid-row: 1 / 3 }
  ul { display: grid; grid-column: 2; gap: 0.15em; font-size: 0.75rem }
}

@media (orientation: landscape) {
  @container (height < 440px) {
    .placard { gap: 0.8em; padding: 0 0.5rem 0 1.25rem; background: none; font-size: 0.8rem }
    h1 { font-size: 2.2em }
    ul { display: grid }
    li span { flex: none }

    @media (height < 500px) {
      .waiting { padding-left: 0.75rem }
      h2 { font-size: 1.6em }
    }
  }
}

@media (width < 640px) {
  ul { display: none }
}

@media (height < 560px) {
  h1 + p, ul { display: none }
}
