/* This is how it stands in a corner of the picture, and layout.css has the other layouts. */
.overhead {
  --corner: calc(50% - 0.2 * var(--width)) calc(var(--centered) + 0.035 * var(--width)) auto auto;
  --size: calc(0.145 * var(--width));
  position: absolute;
  inset: var(--corner);
  width: var(--size);
  margin: 0;
  font-size: max(0.62rem, 0.0105 * var(--width));
}

.large {
  --corner: auto auto calc(50% - 0.205 * var(--width)) calc(var(--centered) + 0.06 * var(--width));
  --size: calc(0.25 * var(--width));
}

svg { display: block; width: 100%; overflow: visible }
path { fill: none; stroke: #d9c8ff; stroke-width: 3 }
figcaption { display: grid; margin-top: 0.4em; color: var(--haze); font-size: 1em; text-align: center }
strong { color: var(--cream); font: italic 1.5em var(--font-heading) }
