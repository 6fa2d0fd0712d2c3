@import "stet/look";
@import "./layout.css";

@palette { color: #ffcf6b }

:root {
  --font-heading: "Iowan Old Style", "Palatino Linotype", Palatino, Georgia, serif;
  --night: #0e0920;
  --panel: #1a1236;
  --edge: #352a5c;
  --cream: #fff3dc;
  --haze: #b3a7d4;
  --gold: #ffcf6b;
  --mint: #6ff0c2;
  --sky: #62a8ff;
  --orchid: #eba6ff;
  --coral: #ff7a8a;
}

h2, h3 { font-family: var(--font-heading) }

html, body { background: var(--night) }

.theater {
  --secondary: #2c2153;
  --muted: #2c2153;
  --accent: var(--edge);
  --border: var(--edge);
  display: grid;
  grid-template: auto minmax(14rem, 1fr) auto / minmax(0, 1fr);
  min-height: 100dvh;
  color: var(--cream);
  background: var(--night);
}

/* Nobody can scroll in the middle of a leap, so on a low screen the stage gives way to the controls. */
.theater.crossing { grid-template-rows: auto minmax(8rem, 1fr) auto }

/* If the browser took a resting thumb for a swipe, the page would hear nothing of the other one. */
.theater.crossing { touch-action: pinch-zoom }
