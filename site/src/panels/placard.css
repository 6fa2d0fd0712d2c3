/* This is how it stands in the picture's corner, and layout.css has the other layouts. Sizes follow
   the picture's, so that the words stay clear of the weights. */
.placard {
  position: absolute;
  left: calc(var(--centered) + 0.06 * var(--width));
  bottom: calc(50% - 0.218 * var(--width));
  display: grid;
  justify-items: start;
  gap: 0.8em;
  font-size: max(0.75rem, 0.0125 * var(--width));
}

/* Where the small print can't get any smaller, the heading gives way. */
h1, h2 { margin: 0; color: var(--gold); font: 600 min(3.6em, 0.07 * var(--width) - 1.6rem) / 1 var(--font-heading) }
h1 small { display: block; color: var(--cream); font-size: 0.48em; font-style: italic; letter-spacing: 0 }
p { max-width: 29em; margin: 0; color: #d9d0f0; line-height: 1.4 }
button { height: auto; padding: 0.65em 1.5em; border-radius: 2em; font-size: 1.05em; font-weight: 700 }

ul { display: grid; gap: 0.4em; margin: 0; padding: 0 }
li { display: flex; align-items: center; margin: 0 }
li span { display: flex; gap: 0.25em; width: 4.2em; margin-right: 0.8em }
kbd { flex: 1; height: auto; color: var(--cream); font-size: 0.9em; text-align: center }
