@import "stet/look";

@palette { color: #3fb984; gray: neutral }

:root {
  --font-heading: "Iowan Old Style", "Palatino Linotype", Palatino, "Book Antiqua", Georgia, serif;
  --radius: 10px;
  --font-size: 15px;
  --jade: #5fd6a0;
  --ink: #f1ebdf;
  --faint: #aaa597;
  --panel: #171c1a;
  --edge: #2b332f;
}

html, body, .workshop { background: #0e1211 }

.workshop { max-width: 86rem; margin: 0 auto; padding: 0 1.25rem 1.5rem; color: var(--ink) }

.masthead { display: flex; flex-wrap: wrap; align-items: center; gap: 0.25rem 1rem; padding: 0.7rem 0 }
.masthead h1 { margin: 0; font-size: 1.6rem; font-weight: 500; letter-spacing: 0 }
.masthead em { color: var(--jade) }
.stone-number { margin: 0 auto 0 0; color: var(--faint) }

main { display: grid; grid-template-columns: minmax(0, 1fr) 26rem; gap: 0.9rem }

.bench {
  position: relative;
  display: grid;
  place-items: center;
  overflow: hidden;
  border: 1px solid var(--edge);
  border-radius: var(--radius);
  background: radial-gradient(ellipse 60% 75% at 48% 58%, #37403a, #1c2320 60%, #121715);
}

#stage {
  /* The stage leaves room in the window for the faces below it. */
  width: min(100%, max(38rem, (100dvh - 20.5rem) * 1.5));
  aspect-ratio: 3 / 2;
  cursor: grab;
  touch-action: none;
}

#stage:active { cursor: grabbing }

/* The panel beside the bench */

.panel {
  display: flex;
  flex-direction: column;
  gap: 0.75rem;
  padding: 1.1rem 1.3rem 1.2rem;
  border: 1px solid var(--edge);
  border-radius: var(--radius);
  background: var(--panel);
}

.panel p, .panel h2 { margin: 0 }
.panel h2, .face h3 { font-family: var(--font-heading) }
.panel h2 { font-size: 1.65rem; font-weight: 500; line-height: 1.15; letter-spacing: 0 }
.panel > p { color: #cfcabd }
.panel .step { color: var(--jade); font-size: 0.75rem; letter-spacing: 0.12em; text-transform: uppercase }
.panel > .primary { min-height: 2.9rem; margin-top: auto; font-size: 1.05rem }
.panel input[type="range"] { width: 100% }
.panel .refusal { color: #f5b08a }
.turns button { flex: 1 }

/* The faces */

.faces {
  grid-column: 1 / -1;
  display: grid;
  grid-template-columns: repeat(3, minmax(0, 1fr));
  gap: 0.9rem;
  margin: 0;
  padding: 0;
  list-style: none;
}

.cut-1 { --cut: #7dc4f5 }
.cut-2 { --cut: #f58fa8 }
.cut-3 { --cut: #f7d96b }

.face {
  display: grid;
  grid-template-columns: minmax(0, 1.2fr) minmax(0, 1fr);
  align-items: center;
  gap: 0.5rem;
  margin: 0;
  padding: 0.5rem 0.9rem 0.5rem 0.5rem;
  border: 1px solid var(--edge);
  border-radius: var(--radius);
  background: var(--panel);
}

.face canvas { display: block; width: 100%; aspect-ratio: 1 }
.face h3 { margin: 0; color: var(--cut); font-size: 1.2rem; font-weight: 500 }
.face p { margin: 0; color: var(--faint); font-size: 0.85rem }
.face-notes { display: grid; gap: 0.3rem; justify-items: start }

.uncut {
  aspect-ratio: 1;
  scale: 0.72 0.64;
  border: 2px dashed #39433e;
  border-radius: 52% 44% 48% 40% / 56% 48% 44% 50%;
}
