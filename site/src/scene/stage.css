.stage {
  --width: min(190cqh, max(100cqw, 1000px));
  --centered: calc((100cqw - var(--width)) / 2);
  position: relative;
  overflow: clip;
  container-type: size;
  user-select: none;
  background:
    radial-gradient(ellipse 75% 85% at 55% 40%, #0e092000, #0e0920e6),
    repeating-conic-gradient(from 1deg at 50% -70%, #2f1b55 0 3.5deg, #251546 3.6deg 7deg);
}

/* The whole row is shown if it fits. On a narrow screen, the camera follows --focus. */
.camera {
  position: absolute;
  width: var(--width);
  aspect-ratio: 1.9;

  /* The picture would blur if it sat between two pixels. */
  translate:
    round(clamp(var(--least), 50cqw - var(--focus) * var(--width), var(--most)), 1px)
    round(50cqh - var(--width) / 1.9 / 2, 1px);
  --least: min(var(--centered), 100cqw - var(--width));
  --most: max(var(--centered), 0px);
}

/* If this were inherited, every shape would be restyled in every frame. */
@property --focus { syntax: "<number>"; inherits: false; initial-value: 0 }

svg { position: absolute; inset: 0; width: 100%; height: 100%; overflow: visible }

/* With a layer of its own, this can change without the tent being painted again. */
.moving { will-change: transform }

.light-beam { fill: #fff3dc08 }
