@import "stet/look";

@palette { color: #3fb984; gray: warm }

:root {
  --font-heading: "Iowan Old Style", "Palatino Linotype", Palatino, "Book Antiqua", Georgia, serif;
  --radius: 10px;
  --jade: #5fd6a0;
  --ink: #f1ebdf;
  --faint: #aaa597;
  --panel: #171c1a;
  --edge: #2b332f;
}

body { background: #0e1211; color: var(--ink) }

.workshop { max-width: 86rem; margin: 0 auto; padding: 0 1.25rem 1.5rem; color: var(--ink) }

.masthead { display: flex; flex-wrap: wrap; align-items: center; gap: 0.25rem 1rem; padding: 0.7rem 0 }
.masthead h1 { margin: 0; font-size: 1.6rem; font-weight: 500; letter-spacing: 0 }
.masthead em { color: var(--jade) }
.stone-number { margin: 0 auto 0 0; color: var(--faint) }

main { display: grid; grid-template-columns: minmax(0, 1fr) 26rem; gap: 0.9rem }

.bench {
  position: relative;
  display: grid;
  place-items: center;
  overflow: hidden;
  border: 1px solid var(--edge);
  border-radius: var(--radius);
  background: radial-gradient(ellipse 60% 75% at 48% 58%, #37403a, #1c2320 60%, #121715);
}

#stage {
  /* The stage leaves room in the window for the faces below it. */
  width: min(100%, max(38rem, (100dvh - 20.5rem) * 1.5));
  aspect-ratio: 3 / 2;
  cursor: grab;
  touch-action: none;
}

#stage:active { cursor: grabbing }
