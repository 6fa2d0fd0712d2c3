/* layout.css divides the stage, and gives the picture its --width. */
.stage {
  overflow: clip;
  user-select: none;

  /* A replay that scrolls to the stage shows the score above it too. */
  scroll-margin-top: 5.5rem;
  background:
    radial-gradient(ellipse 75% 85% at 55% 40%, #0e092000, #0e0920e6),
    repeating-conic-gradient(from 1deg at 50% -70%, #2f1b55 0 3.5deg, #251546 3.6deg 7deg);
}

/* The whole picture is shown if it fits. Otherwise the camera follows --focus and --focus-y. */
.camera {
  position: absolute;
  width: var(--width);
  aspect-ratio: var(--aspect);

  /* The picture would blur if it sat between two pixels. */
  translate:
    round(clamp(var(--least), 50cqw - var(--focus) * var(--width), var(--most)), 1px)
    round(clamp(var(--least-y), 50cqh - var(--focus-y) * var(--height), var(--most-y)), 1px);
  --least: min(var(--centered), 100cqw - var(--width));
  --most: max(var(--centered), 0px);
  --height: calc(var(--width) / var(--aspect));
  --centered-y: calc((100cqh - var(--depth) * var(--height)) / 2);
  --least-y: min(var(--centered-y), 100cqh - var(--depth) * var(--height));
  --most-y: max(var(--centered-y), 0px);
}

/* Her limbs and ribbons can reach past the picture's edge, and in a crossing so does the camera. */
:global(.crossing) .camera {
  --least: min(var(--centered), 100cqw - max(1, var(--her-x) + 0.04) * var(--width));
  --most: max(var(--centered), max(0, 0.04 - var(--her-x)) * var(--width));
  --most-y: max(var(--centered-y), max(0, 0.08 - var(--focus-y)) * var(--height));
}

/* If these were inherited, every shape would be restyled in every frame. */
@property --focus { syntax: "<number>"; inherits: false; initial-value: 0 }
@property --her-x { syntax: "<number>"; inherits: false; initial-value: 0 }
@property --focus-y { syntax: "<number>"; inherits: false; initial-value: 0 }

svg { position: absolute; inset: 0; width: 100%; height: 100%; overflow: visible }

/* With a layer of its own, this can change without the tent being painted again. */
.moving { will-change: transform }

.light-beam { fill: #fff3dc08 }
