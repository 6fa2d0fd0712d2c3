/* --depth is the share of the picture's height that has to fit. */
.stage, .frame {
  --width: min(190cqh / var(--depth), max(100cqw, 1000px));
  --centered: calc((100cqw - var(--width)) / 2);
  position: relative;
  container-type: size;
}

.stage {
  --depth: 1;
  overflow: clip;
  user-select: none;

  /* A replay that scrolls to the stage shows the score above it too. */
  scroll-margin-top: 5.5rem;
  background:
    radial-gradient(ellipse 75% 85% at 55% 40%, #0e092000, #0e0920e6),
    repeating-conic-gradient(from 1deg at 50% -70%, #2f1b55 0 3.5deg, #251546 3.6deg 7deg);
}

.floor { position: absolute; inset: 0; display: flex }
.frame { flex: 1; overflow-x: clip }

/* The wings hold the words and the overhead view. A large picture has corners for them. */
.wings { display: contents }

/* A smaller one hasn't, so they go below it, where they cover only the net and the crowd. In a
   crossing their size is fixed, so that a pause can't move the picture. */
@container ((width < 1000px) and (aspect-ratio < 1.9)) or (height < 440px) {
  .makes-room { --depth: 0.875; flex-direction: column }
  .makes-room .wings { position: relative; display: grid }
  .close .wings { height: 4.75rem }
}

/* On a low stage in a sideways window, they go beside it. */
@media (orientation: landscape) {
  @container (height < 440px) {
    .makes-room { --depth: 1; flex-direction: row-reverse }

    .makes-room .wings {
      align-content: space-evenly;
      width: 15rem;
      height: auto;
      border-right: 1px solid var(--edge);
      background: var(--night);
    }

    @media (height < 560px) {
      .makes-room .wings { width: clamp(11rem, 100cqw - 190cqh, 15rem) }
    }

    @media (height < 500px) {
      .close .wings { width: 7rem }
    }
  }
}

/* On a sideways phone she would be tiny, so a crossing fills the width, and is cut off above and
   below. */
@media (height < 500px) and (orientation: landscape) {
  .close .frame { --width: clamp(300cqh, 100cqw, 480cqh) }
}

/* The whole picture is shown if it fits. Otherwise the camera follows --focus and --focus-y. */
.camera {
  position: absolute;
  width: var(--width);
  aspect-ratio: 1.9;

  /* The picture would blur if it sat between two pixels. */
  translate:
    round(clamp(var(--least), 50cqw - var(--focus) * var(--width), var(--most)), 1px)
    round(clamp(var(--least-y), 50cqh - var(--focus-y) * var(--height), var(--most-y)), 1px);
  --least: min(var(--centered), 100cqw - var(--width));
  --most: max(var(--centered), 0px);
  --height: calc(var(--width) / 1.9);
  --centered-y: calc((100cqh - var(--depth) * var(--height)) / 2);
  --least-y: min(var(--centered-y), 100cqh - var(--depth) * var(--height));
  --most-y: max(var(--centered-y), 0px);
}

/* Her limbs and ribbons can reach past the picture's edge, and in a crossing so does the camera. */
.close .camera {
  --least: min(var(--centered), 100cqw - max(1, var(--her-x) + 0.04) * var(--width));
  --most: max(var(--centered), max(0, 0.04 - var(--her-x)) * var(--width));
  --most-y: max(var(--centered-y), max(0, 0.08 - var(--focus-y)) * var(--height));
}

/* If these were inherited, every shape would be restyled in every frame. */
@property --focus { syntax: "<number>"; inherits: false; initial-value: 0 }
@property --her-x { syntax: "<number>"; inherits: false; initial-value: 0 }
@property --focus-y { syntax: "<number>"; inherits: false; initial-value: 0 }

svg { position: absolute; inset: 0; width: 100%; height: 100%; overflow: visible }

/* With a layer of its own, this can change without the tent being painted again. */
.moving { will-change: transform }

.light-beam { fill: #fff3dc08 }
