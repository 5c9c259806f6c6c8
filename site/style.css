@import "stet/look";

@palette { color: #3fb984; gray: neutral }

:root {
  --font-heading: "Iowan Old Style", "Palatino Linotype", Palatino, "Book Antiqua", Georgia, serif;
  --radius: 10px;
  --font-size: 15px;
  --jade: #5fd6a0;
  --sampling: #f5a65b;
  --reading: #b9a3f5;
  --allowance: #6fd3dc;
  --caution: #f5b08a; /* Stet's look has its own --warning. */
  --ink: #f1ebdf;
  --faint: #aaa597;
  --panel: #171c1a;
  --edge: #2b332f;
}

html, body, .workshop { background: #0e1211 }

.workshop { max-width: 86rem; margin: 0 auto; padding: 0 1.25rem 1.5rem; color: var(--ink) }

.masthead { display: flex; flex-wrap: wrap; align-items: center; gap: 0.25rem; padding: 0.7rem 0 }
.masthead h1 { margin: 0; font-size: 1.6rem; font-weight: 500; letter-spacing: 0 }
.masthead em { color: var(--jade) }
.stone-number { margin: 0 auto 0 0.75rem; color: var(--faint) }
.unsaved { margin: 0 0 0.7rem; color: var(--caution) }

main { display: grid; grid-template-columns: minmax(0, 1fr) 26rem; gap: 0.9rem }

.bench {
  position: relative;
  display: grid;
  place-items: center;
  overflow: hidden;
  border: 1px solid var(--edge);
  border-radius: var(--radius);
  background: radial-gradient(ellipse 60% 75% at 48% 58%, #37403a, #1c2320 60%, #121715);
}

#stage {
  /* The stage leaves room in the window for the faces below it. */
  width: min(100%, max(38rem, (100dvh - 20.5rem) * 1.5));
  aspect-ratio: 3 / 2;
  cursor: grab;
  touch-action: none;
}

#stage:active { cursor: grabbing }

.caption { position: absolute; top: 0.9rem; left: 1.1rem; margin: 0; color: var(--faint); font-size: 0.87rem; pointer-events: none }
.caption strong { display: block; color: var(--ink); font: 400 1.3rem var(--font-heading) }

.sellers {
  position: absolute;
  right: 1rem;
  bottom: 0.9rem;
  width: 9.5rem;
  margin: 0;
  text-align: center;
  pointer-events: none;
  transition: opacity 0.3s;
}

.sellers canvas { display: block; width: 100%; aspect-ratio: 1 }
.sellers figcaption { margin: 0; color: var(--faint); font-size: 0.82rem; line-height: 1.3 }
.sellers strong { color: var(--jade); white-space: nowrap }
.sellers.aside { opacity: 0 }

/* The panel beside the bench */

.panel {
  display: flex;
  flex-direction: column;
  gap: 0.75rem;
  padding: 1.1rem 1.3rem 1.2rem;
  border: 1px solid var(--edge);
  border-radius: var(--radius);
  background: var(--panel);
}

.panel p, .panel h2 { margin: 0 }
.panel h2, .face h3 { font-family: var(--font-heading) }
.panel h2 { font-size: 1.65rem; font-weight: 500; line-height: 1.15; letter-spacing: 0 }
.panel > p { color: #cfcabd }
.panel .step, .habits .step { color: var(--jade); font-size: 0.75rem; letter-spacing: 0.12em; text-transform: uppercase }
.panel .unused-link { color: var(--caution) }
.panel .practice { color: var(--faint); font-size: 0.85rem }
.practice strong { margin-right: 0.3rem; padding: 0.1rem 0.55rem; border: 1px solid; border-radius: 1rem; color: var(--ink) }
.panel:focus, .panel h2:focus { outline: none }
.panel .primary { width: 100%; min-height: 2.9rem; margin-top: auto; font-size: 1.05rem }
.panel input[type="range"] { width: 100% }
.panel .refusal { margin-top: auto; color: var(--caution) }
.panel .refusal:empty { margin-bottom: -0.75rem }
.panel .refusal ~ .primary { margin-top: 0 }
.turns button { flex: 1 }
.onward { display: grid; grid-template-columns: 1fr auto; gap: 0.5rem; margin-top: auto }
.send { align-self: center; margin-block: -0.3rem -0.45rem; color: var(--faint) }
.uncopied { margin: 0; color: var(--faint); font-size: 0.85rem; font-weight: 400 }
.uncopied textarea { width: 100%; min-height: 0; color: var(--ink); resize: none; word-break: break-all }

.combined strong { color: var(--reading); font-size: 1.15rem }
.estimate { flex: 1; display: flex; flex-direction: column; gap: 0.5rem; max-width: none }
.estimate small { color: var(--faint); text-align: center }
.panel .mistake, .face .mistake { color: var(--caution) }
.estimate .mistake { font-size: 0.87rem; text-align: center }
.figure { display: flex; align-items: baseline; justify-content: center; gap: 0.6rem; margin-top: auto }
.figure, .figure input { font-family: var(--font-heading); font-size: 1.5rem; font-weight: 400 }
.figure input { width: 9rem; height: 4.6rem; padding: 0; field-sizing: fixed; color: var(--jade); font-size: 3.4rem; text-align: center }

/* The report */

.sampling { --error: var(--sampling) }
.reading, .eye { --error: var(--reading) }
.allowance { --error: var(--allowance) }
.amount { margin: 0; font-variant-numeric: tabular-nums; text-align: right }

.bars, .errors { display: grid; gap: 0.3rem; margin: 0 }
.bars > div { display: grid; grid-template-columns: 6.4rem 1fr 3.4rem; align-items: center; gap: 0.5rem }
.bars dt { color: #cfcabd; font-size: 0.93rem }
.bars > div:first-child > * { color: var(--jade); font-weight: 600 }
.track { display: flex; height: 1.05rem; margin: 0 }
.kept { background: #27966a; border-radius: 3px 0 0 3px }
.change { background: var(--error) }
.change.lost { background: repeating-linear-gradient(135deg, var(--error) 0 1.5px, transparent 1.5px 5px) }

.errors > div { display: flex; align-items: center; justify-content: space-between; gap: 0.5rem }
.errors dt { color: var(--error, var(--ink)); font-weight: 600; line-height: 1.3 }
.errors small { display: block; color: var(--faint); font-size: 0.85rem; font-weight: 400 }
.errors .amount { color: var(--error, var(--ink)); font-size: 1.4rem }
.errors small span { display: block }
.errors .divided { margin-bottom: -0.3rem }
.errors .part { margin-right: 3.9rem; padding-left: 0.7rem; border-left: 2px solid var(--error); font-size: 0.93rem }
.errors .part .amount { font-size: 1.05rem }
.errors .total { padding-top: 0.35rem; border-top: 1px solid #4a544f }

.panel .coaching { padding-left: 0.7rem; border-left: 2px solid var(--jade); font-size: 0.93rem }

/* The faces */

.faces {
  grid-column: 1 / -1;
  display: grid;
  grid-template-columns: repeat(3, minmax(0, 1fr));
  gap: 0.9rem;
  margin: 0;
  padding: 0;
  list-style: none;
}

.cut-1 { --cut: #7dc4f5 }
.cut-2 { --cut: #f58fa8 }
.cut-3 { --cut: #f7d96b }

.face {
  display: grid;
  grid-template-columns: minmax(0, 1.2fr) minmax(0, 1fr);
  align-items: center;
  gap: 0.5rem;
  margin: 0;
  padding: 0.5rem 0.9rem 0.5rem 0.5rem;
  border: 1px solid var(--edge);
  border-radius: var(--radius);
  background: var(--panel);
}

.face canvas { display: block; width: 100%; aspect-ratio: 1 }
.face h3 { margin: 0; color: var(--cut); font-size: 1.2rem; font-weight: 500 }
.face p { margin: 0; color: var(--faint); font-size: 0.85rem }
.count strong { display: block; line-height: 1.1; color: var(--ink); font-size: 1.3rem; font-weight: 500 }
.slip { min-height: 2lh; line-height: 1.3 }
.slip span { display: block }
.slip strong { color: var(--reading) }
.face-notes { display: grid; gap: 0.3rem; justify-items: start }

.box { display: flex; flex-wrap: wrap; align-items: baseline; gap: 0.15rem 0.4rem; margin: 0; color: var(--faint); font-size: 0.85rem; font-weight: 400 }
.box span { width: 100% }
.box input { width: 4.2rem; padding-inline: 0; field-sizing: fixed; color: var(--ink); font-size: 1.2rem; text-align: center }
.face .mistake { line-height: 1.25 }

.face [aria-pressed="true"] { box-shadow: 0 0 0 1px var(--cut); color: var(--cut) }

.uncut {
  aspect-ratio: 1;
  scale: 0.72 0.64;
  border: 2px dashed #39433e;
  border-radius: 52% 44% 48% 40% / 56% 48% 44% 50%;
}

/* The slider lies unseen over its chart, which shows where it stands. */
.profile { position: relative; grid-column: 1 / -1; height: 8rem; margin: 0 0 0.3rem 2.4rem; border-top: 1px solid #4a544f; background: #0e1211 }
.profile .top { position: absolute; top: 0; right: calc(100% + 0.3rem); translate: 0 -50%; color: var(--faint); font-size: 0.8rem }
.profile:has(:focus-visible) { outline: 2px solid var(--cut); outline-offset: 2px }
.profile svg, .profile input { position: absolute; inset: 0; width: 100%; height: 100%; margin: 0 }
.profile input { appearance: none; opacity: 0; cursor: ew-resize; touch-action: pan-y }
.profile input::-webkit-slider-thumb { appearance: none; width: 2px }
.profile input::-moz-range-thumb { width: 2px }
.profile .slice { fill: #27966a; shape-rendering: crispEdges }
.profile .sawn { fill: var(--cut) }
.profile .viewed { fill: var(--cut); opacity: 0.45 }
.profile .truth { stroke: var(--ink); stroke-dasharray: 3 3; vector-effect: non-scaling-stroke }
.legend { grid-column: 1 / -1; margin: 0; color: var(--faint); font-size: 0.87rem; text-align: center }

/* Dialogs */

dialog { border: 1px solid var(--edge); background: var(--panel); color: var(--ink) }
dialog > header { display: flex; align-items: center; justify-content: space-between }
dialog h2, dialog h3 { margin: 0; font: 400 1.5rem / 1.2 var(--font-heading); letter-spacing: 0 }

.ledger { width: 62rem; max-width: calc(100vw - 1.5rem) }
.ledger > .ghost { justify-self: end; align-self: end; color: var(--faint) }

/* The columns share the dialog's width, so that all eight fit in a narrow window. */
.ledger table { min-width: 0 !important; table-layout: auto !important }
.ledger col, .ledger th { width: auto !important }
.ledger tr > :last-child { padding-inline-end: 1rem }

.overview { display: flex; flex-wrap: wrap; align-items: start; justify-content: center; gap: 1rem 2rem }
.overview figure { width: 16.5rem; margin: 0 }
.overview figcaption { margin: 0.3rem 0 0; color: var(--faint); font-size: 0.82rem; line-height: 1.3; text-align: center; text-wrap: balance }
.habits { flex: 1 1 19rem; align-self: center; display: grid; gap: 0.6rem }
.habits p { margin: 0 }

.overview svg { display: block; width: 100% }
.overview text { fill: var(--error, var(--faint)); font-size: 11px; text-anchor: middle }
.overview .axes { fill: none; stroke: #56615b }
.target .good { fill: var(--jade); opacity: 0.14 }
.overview circle { fill: var(--jade); stroke: var(--panel) }
.target circle:last-of-type { fill: white }

.help { width: 36rem; max-width: calc(100vw - 1.5rem) }
.help strong { color: var(--error) }

/* Narrower windows */

@media (max-width: 72rem) {
  main { grid-template-columns: minmax(0, 1fr) 23rem }
  .face { grid-template-columns: minmax(0, 1fr); align-content: start; padding: 0.5rem 0.6rem 0.7rem }
  .face canvas, .uncut { width: 100%; max-width: 14rem; margin: 0 auto }
  .face-notes { justify-items: center; text-align: center }
  .box { justify-content: center }
  .sellers { right: 0.4rem; width: 7rem }
}

@media (max-width: 63rem) {
  .habits { flex-basis: 100% }
}

/* The ledger's last column keeps its room, even just before the rows turn into cards. */
@media (48rem < width <= 52rem) {
  .ledger tr > :not(:last-child) { padding-inline: 0.5rem }
}

@media (max-width: 52rem) {
  .workshop { padding: 0 0.6rem 1rem }
  main { grid-template-columns: minmax(0, 1fr) }
  main, .faces { gap: 0.5rem }
  .legend { margin: 0.4rem 0.5rem 0 }
  #stage { width: min(100%, 100dvh) }

  /* The faces stay next to the bench until there's a report, which then takes that place. */
  main:not(:has(.bars)) .panel { order: 1 }
  .faces:not(:has(canvas)) { display: none }
  .panel { padding: 0.9rem 1rem 1rem }

  /* Once there's a face to see, the saw's controls need the room more than the advice does. */
  main:has(.face canvas) .advice { order: 1 }
}

@media (max-width: 40rem) {
  .masthead { position: relative; gap: 0; padding: 0.5rem 0 }
  .masthead h1 { margin: 0 auto 1.1rem 0.2rem; font-size: 1.35rem }
  .masthead button span { display: none }
  .stone-number { position: absolute; bottom: 0.4rem; margin-left: 0.2rem; font-size: 0.82rem }
  .panel h2 { font-size: 1.4rem }

  .caption { top: 0.4rem; left: 0.7rem; font-size: 0.8rem }
  .caption:has(strong) { position: static; order: -1; padding-top: 0.5rem; text-align: center }
  .sellers { position: static; display: flex; align-items: center; width: 17rem; text-align: start }
  .sellers canvas { flex: none; width: 7rem }
  .sellers.aside { opacity: 1 }

  /* Each card is a row. While there are cuts to make, the saw's controls stay next to the stone. */
  .faces { grid-template-columns: minmax(0, 1fr) }
  .faces:has(.uncut) { order: 2 }
  .face:has(.uncut) { display: none }
  .face h3 { font-size: 1rem }
}

/* On a phone, held either way, a face is beside its box, so that the keyboard hides neither. */
@media (max-width: 40rem), (max-width: 72rem) and (max-height: 32rem) {
  .face { grid-template-columns: minmax(0, 1fr) minmax(0, 1fr); align-content: center; padding: 0.4rem 0.7rem 0.4rem 0.4rem }
  .face-notes { justify-items: start; text-align: start }
  .box { justify-content: start }
}
