/* How the stage is shared between the picture and its "wings", which hold the words (.placard) and
   the overhead view. Every rule that depends on the stage's size is here. There are three layouts:

   - Corners, on a large stage. The wings stand in the picture's empty corners, where placard.css
     and overhead.css put them.
   - Below, on a small stage. The wings are a band under the picture.
   - Beside, on a low stage in a sideways window. The wings are a column on the picture's left.

   .crossing is on the page while she's crossing, paused or not. .makes-room is on the floor unless
   it's a review, which has no words and so leaves the picture the whole stage.

   A query can't read a variable, so change each of these numbers wherever it's written:

   1.9     The picture's shape, which is rig.width / rig.height in rig.stet.
   1000px  The picture is kept this wide if the stage is high enough, so that she can be made out.
           A narrower stage then shows only part of it, and has no corners that stay empty.
   440px   On a lower stage, the corners are too small for the words at their smallest. It follows
           from the sizes in placard.css.
   560px   A lower window has no room for the title's paragraph, or a pause's list of keys.
   500px   A lower window is taken for a sideways phone. top_bar.css, desk.css and bill.css make
           their own parts lower at the same height.

   The last three are chosen to fit, and not worked out. After changing one, change the sizes that
   layout.tests tries on each side of it, and run those tests. */

.stage {
  --aspect: 1.9;

  /* The share of the picture's height that has to fit. */
  --depth: 1;
}

/* --width is the picture's, and --centered is where its left edge is if it's in the middle. */
.stage, .frame {
  --width: min(100cqh * var(--aspect) / var(--depth), max(100cqw, 1000px));
  --centered: calc((100cqw - var(--width)) / 2);
  position: relative;
  container-type: size;
}

.floor { --wings-width: 15rem; position: absolute; inset: 0; display: flex }
.frame { flex: 1; overflow-x: clip }

/* Corners. */
.wings { display: contents }

/* Below. */
@container ((width < 1000px) and (aspect-ratio < 1.9)) or (height < 440px) {
  /* The band may cover the last 100 of the picture's 800 units, which have only the net and the
     crowd. layout.tests keeps the first 700 clear. */
  .makes-room { --depth: calc(700 / 800); flex-direction: column }
  .makes-room .wings { position: relative; display: grid }

  /* Its size is fixed in a crossing, so that a pause can't move the picture. */
  .crossing .wings { height: 4.75rem }

  .wings .placard {
    position: static;
    align-content: center;
    gap: 0.6em;
    padding: 0.5rem 1.25rem 0.75rem;
    background: linear-gradient(#0e092000, #0e0920e6 1rem);
    font-size: 0.85rem;
  }

  .wings .waiting { gap: 0.3em; padding-block: 0 }
  .placard h1 { font-size: 2.3em }
  .placard h2 { font-size: 1.9em }
  .placard button { margin-top: 0.5em }
  .placard ul { display: none }

  .wings .overhead { inset: auto 0.5rem 0 auto; width: 7rem }
  .makes-room .overhead { font-size: 0.62rem; white-space: nowrap }

  /* A review that shows the whole picture still has a corner for the overhead view. */
  @container (aspect-ratio >= 1.9) {
    .floor:not(.makes-room) .overhead { inset: var(--corner); width: var(--size) }
  }

  /* A wide band takes two columns, so that it leaves more height to the picture. */
  @container (width >= 640px) and (height >= 440px) {
    .wings .placard { grid-template-columns: auto auto; justify-content: start; align-items: center; column-gap: 1.5rem; padding-right: 7.5rem }
    .placard h1, .placard ul { grid-row: 1 / 3 }
    .placard ul { display: grid; grid-column: 2; gap: 0.15em; font-size: 0.75rem }
  }
}

/* Beside. Such a stage is small too, so this starts from the rules for Below. */
@media (orientation: landscape) {
  @container (height < 440px) {
    .makes-room { --depth: 1; flex-direction: row-reverse }

    .makes-room .wings {
      align-content: space-evenly;
      width: var(--wings-width);
      height: auto;
      border-right: 1px solid var(--edge);
      background: var(--night);
    }

    .wings .placard { gap: 0.8em; padding: 0 0.5rem 0 1.25rem; background: none; font-size: 0.8rem }
    .placard h1 { font-size: 2.2em }
    .placard ul { display: grid }
    .placard li span { flex: none }

    .makes-room .overhead { position: static; justify-self: center; width: min(7rem, 85%) }
  }
}

/* In any layout, these go where there's no room for them. */
@container (height < 300px) {
  .overhead:not(.large) { display: none }
}

@media (width < 640px) {
  .placard ul { display: none }
}

@media (height < 560px) {
  .placard h1 + p, .placard ul { display: none }

  /* With fewer words, the column can give way to the picture. */
  .floor { --wings-width: clamp(11rem, 100cqw - 100cqh * var(--aspect), 15rem) }
}

/* On a sideways phone she would be tiny, so a crossing fills the width, and is cut off above and
   below. A picture that fitted would be 190cqh wide, and this is over half as large again. */
@media (height < 500px) and (orientation: landscape) {
  .crossing .frame { --width: clamp(300cqh, 100cqw, 480cqh) }
  .crossing .floor { --wings-width: 7rem }
  .wings .waiting { padding-left: 0.75rem }
  .placard h2 { font-size: 1.6em }
}
