# Three Cuts in Jade

A dull boulder hides veins, clouds and pockets of jade. Saw it three times, study the faces, and
estimate how much of the whole is green. The rind then dissolves, and a report splits your miss in
two, so that you learn whether your eye or your sampling needs work.

1. **Cut.** Drag the stone or use the arrow keys to turn it, slide the saw, and press *Saw here*.
2. **Estimate** the green share, as a whole percentage.
3. **Look back.** Turn the bare jade, slide through the slices that you didn't cut, and see the one
   that a seller would have shown you. The *Ledger* shows which way you err over your last ten stones.

The address names the stone, as in `?stone=4`, so a friend can try the same one.

    stet run --watch    # serves it at http://127.0.0.1:8080
    stet test           # needs Node 22.15 or later, and Chromium
    stet prove
    stet release        # writes the site to site/dist

It's written in Stet, whose pages are experimental. This one has only been tried in Chromium.

## The rules

The brief doesn't say how faces are combined, or what a deliberate adjustment counts as. These are
the choices made here.

- A stone is about 140,000 cells, each green or not. The rind counts as stone.
- A face is the cells whose centers are within half a cell of the cut. The three faces' cells are
  counted together, so a large face weighs more, and a cell where two cuts cross counts on both.
- **Sampling error** is the faces' share less the stone's. **Reading error** is the estimate less
  the faces' share, so shading an estimate on purpose counts as reading.
- Shares are rounded to a tenth of a percent before they're subtracted, so the figures add up as shown.
- An error of up to three points is good. If both are larger, both need work, unless one is at
  least twice the other.
- A cut is refused, at no cost, if it repeats a plane or would bare fewer than 50 cells.
- A reload keeps that tab's cuts and estimate. Only the first estimate of a stone goes in the
  ledger, which stays in the browser.

## What's proved

These hold for every stone and every order of moves. The claims are in site/src, in the files named.

- A round's stone never changes, and no cut or estimate can be taken back (round.stet).
- The true share is an exact count of the green cells among all the stone's cells, rounded to the
  nearest tenth of a percent. Each face is counted exactly too (stone.stet, grid.stet, tally.stet).
- The reading error and the sampling error add up to the total miss. The miss and the reading error
  are each within a tenth of a point of the exact fraction (report.stet, round.stet).
- There's no report without three different cuts and an estimate. A cut is refused only for the
  reasons above, or because three have been made, and then changes nothing (round.stet).
- The estimate has no effect on the sampling error. The report's verdict never blames an error of
  three points or less, never blames only the smaller one, and gives praise only when both are that
  small (report.stet).
- All the parallel faces in a direction add up to the whole stone (stone.stet).
- Entering a stone in the ledger again changes nothing (ledger.stet).

## What's only tested

- Growing the cells from a stone's number, and that a number gives the same stone each time.
- Everything that's drawn or shown. Tests check that a cut goes where the saw's line showed, and that
  the jade is hidden until there's an estimate. They read back the report, the charts and the ledger.
- That a card's picture is within a tenth of a point of its counted share, on generated stones and
  cuts. The picture is smoother than the cells, so the edge of its green is moved to match the count.
- The ledger's averages, the seller's slice, reloads, two tabs at once, and a phone's screen.
- That evenly spaced cuts beat three through the middle, on average. The report's other tips are
  rules of thumb.

The cells lie on a grid. So a cut that's within about a degree of an exact diagonal can hold some 40%
more or 30% fewer cells than its area suggests, and weighs that much more or less. Its count and
the report are still exact.

## The code

| In site/src | |
|-|-|
| The rules | grid, tally, stone, round, report, survey, ledger, wording |
| Growing a boulder | boulder, deposit, field, noise, vector |
| Painting, by rays in Wasm, onto a 2D canvas | scene, sheet, piece, ray, saw, colors, ghost, render, polish, painter, canvas |
| The state | game, bench, records, motion |
| The views | app, masthead, stage, captions, sawing, estimating, reporting, faces, profile, reviewing |

The page uses Stet's look, icons, dialogs, data table and gestures. It leaves out extra/zoomable,
since a drag here turns the stone and doesn't pan a picture, and widgets/shortcuts, since the only
keys are the arrows on the focused stone. A refused cut is explained beside the saw's controls
and not in a toast, so that the reason stays until the saw is moved.
