# Three Cuts in Jade

A dull boulder hides veins, clouds and pockets of jade. Saw it three times, study the faces, and
estimate how much of the whole is green. The rind then dissolves, and a report splits your miss in
two, so that you learn whether your eye or your sampling needs work. If you also give your reading of
each face, it tells what you saw from the allowance that you made for unrepresentative faces.

1. **Cut.** Drag the stone or use the arrow keys to turn it, slide the saw, and press *Saw here*.
2. **Read** each face, if you like, by typing on its card how green it looks.
3. **Estimate** the whole stone's green share, as a whole percentage.
4. **Look back.** Turn the bare jade, slide through the slices that you didn't cut, and see the one
   that a seller would have shown you. The *Ledger* shows which way you err over your last ten stones.

The address names the stone, as in `?stone=4`, so a friend can try the same one. To have her judge
your very faces, press *Copy a link to these cuts* on the report.

    stet run --watch    # serves it at http://127.0.0.1:8080
    stet test --scripts # needs Node 22.15 or later, and Chromium
    stet prove
    stet release        # writes the site to site/dist

It's written in Stet, whose pages are experimental. This one has only been tried in Chromium.

## The rules

The brief doesn't say how faces are combined, or what a deliberate adjustment counts as. These are
the owner's later rules, and the choices made here.

- A stone is about 140,000 cells, each green or not. The rind counts as stone.
- A face is the cells whose centers are within half a cell of the cut. The three faces' cells are
  counted together, so a large face weighs more, and a cell where two cuts cross counts on both.
- Along a diagonal of the cells' grid, a face would count for much more or less than its size. So for
  about one aim in thirty, the saw strays from its line, by less than three degrees.
- **Sampling error** is the faces' share less the stone's. **Reading error** is the estimate less
  the faces' share. Without readings, shading an estimate on purpose can't be told from misreading.
- Shares are rounded to a tenth of a percent before they're subtracted, so the figures add up as shown.
- An error of up to three points is good. If both are larger, both need work, unless one is at
  least twice the other.
- The tip on sampling goes by how the stone's jade lies. For a green heart, it sends the saw toward the middle
  if the faces were duller than the stone, and toward the ends if they were greener.
- A cut is refused, at no cost, if it repeats a plane exactly or would bare fewer than 200 cells. So is
  one whose direction isn't a unit long, which only a save that was edited by hand can have.
  The charts show slices of 50 cells or more.
- The three charts share one top: the lowest multiple of 10% that holds every bar and the dashed line.
- If the browser's graphics restart, every picture comes back by itself, and nothing else changes.
- Scrolling never changes the estimate, the saw or a card. A finger moves a slider or a chart only by a tap or a
  sideways drag, and a touch that stops a coasting page isn't a tap. A drag on the stone turns it, and doesn't scroll.

### Readings

Three rules always hold. Sampling error, eye and allowance add up to the miss, exactly as shown. With
readings, the estimate never changes the eye or the slips, and nothing changes a reading after the
estimate. And before the estimate, nothing tells how good a reading is.

- A cut face takes a reading, which can be changed or erased until the estimate. The rind stays on
  unless all three faces are read, or none. Three *come to* their mean, weighed by their faces' cells.
- Every box takes a whole number from 0 to 100, with or without "%". Any other text keeps the rind on
  in its tab. It isn't saved, so after a reload, or in another tab, that face is unread.
- **Eye** is what the readings come to, less the faces' share. **Allowance** is the estimate, less what
  they come to. Its **cost** is the size of the miss, less the size that it would have with no allowance.
- A face's **slip** is its reading less its share. The **average slip** has no signs, and is weighed by
  cells. Every average is rounded to a tenth, with halves away from zero, before it's used.
- The verdict takes the average slip in place of the reading error. But a cost that's over three points,
  and larger than both the average slip and the sampling error's size, gets "Trust your readings".
- When the eye is blamed, alone or with the sampling, the face with the largest slip is named, whatever
  its size, and the earliest on a tie.
- Errors are only said to hide each other if the eye and the sampling did so, without the allowance's help.
- In the ledger's averages and its plot of errors, a stone without readings has its reading error as its
  eye, that error's size as its slip, and no cost. Each of the last ten stones counts equally.

### Links

These rules always hold. A tab that opens a link shows the sender's faces, cell for cell, or says that it
couldn't. A link tells nothing of the sender's readings or estimate, or of how green the stone is. And no
link erases a reading of an unfinished try, makes a begun first try practice, or takes back an estimate of
the present try on its own three faces.

- Every report has a link, which holds the stone's number and the three cuts that were sawn, in order.
  If the browser won't copy it, it's shown for copying by hand.
- If the stone's present try has the link's three cuts, in any order and from either side, the link opens
  that try as the plain address would, finished or not.
- Otherwise, an unfinished try with any cut refuses the link, even if it's practice. The page says to finish
  that try and open the link again.
- Otherwise, the link starts a new try, as practice, with its cuts made, the rind on and every box empty.
  In each case the address then becomes the plain one.
- Of two links to one stone that are opened together, either may win, and the other's tab gives that refusal.
  A tab says so whenever it lacks its link's faces, until it sees an estimate made, the stone is tried again,
  or it's reloaded or goes to another stone.
- In a try that a link started, a verdict on the sampling calls it the sender's. A try that an earlier version
  saved doesn't say who chose its cuts, so its verdict is worded as for the player's own.
- A link is used whole or not at all. One that's damaged, or has a cut that the saw would refuse, opens
  what its plain address would, and the page says so. A link ends in a checksum, so one that's cut
  short, or has a digit or its stone changed, counts as damaged.
- A link doesn't say how the stone lay, so in a try that it starts, the stone is given the shortest turn that
  puts the saw in its last cut.

### What the browser keeps

Two rules always hold. No reload, tab, Back or visit to another stone gives a cut or an estimate
back. And every new ledger entry is the first estimate of its stone, from the only three cuts made in it.

- The browser keeps every stone's cuts and estimate. A stone opens where it was left, lying as it did
  for its last cut, with the saw where it was.
- Tabs on one stone share its cuts and follow each other, and that includes how it lies. If two cut
  at the same moment, both cuts are spent. If that makes more than three, the try becomes practice.
- Readings are kept and shared too, as they're typed. One from another tab doesn't move the stone or
  the saw. If two tabs differ over a face, as after a failed save, the one that has changed its reading
  more often wins. An estimate keeps the readings that it was made with. If two tabs estimate at the
  same moment, the one that's stored stands, with its own readings.
- Only *Try this stone again*, on the report, or a link starts a new try, with no readings. Any try at a
  stone that has been estimated says "Practice", and leaves the ledger alone.
- *Clear the ledger* empties only the ledger. Cuts stay, and its stones still count as estimated.
- *New stone* and *Next stone* each add a step to the history. They choose another stone that has been
  neither cut nor estimated, while there is one. So does an address that names no stone.
- If the browser won't store a stone, the page says so, and remembers it until a reload. The round can
  be finished, but an estimate that can't be stored isn't entered, since its cuts may have come back.
  There's room for 10,000 stones.
- An earlier version's ledger still opens, and its stones count as estimated. That version's save for a
  tab is taken up if nothing is kept for its stone. It doesn't say how the stone lay, so the stone is
  given the shortest turn that puts the saw in its last cut.
- An old or edited save is replayed up to the first move that's refused, such as a cut of under 200
  cells. That cut is free. If a cut or an estimate came after it, the try becomes practice, since
  the player has seen what that showed. An edited save with an estimate and only some readings opens
  without them.

### Where a try or a ledger entry can be lost

The owner has accepted these limits.

- **A link with other cuts replaces a finished try,** without asking, and Back doesn't return to it. A first
  try's ledger entry stays, but nothing stays of a practice report.
- **A refused link waits until the try under way is finished,** so its faces are then judged knowing the truth.
- **A browser that crashes can lose its last minute of saves.** Cuts and an estimate then come back, and the entry goes.
- **With storage full, a try is lost on a reload,** a link's try too. The stone opens as it was last saved, which
  may be uncut and not practice, even if its truth has been seen. Other tabs don't know of the unsaved try, so a
  link that's opened in one, once there's room, can replace it.
- **With room for an estimate but not for its entry, the entry is lost for good.** The page says that it
  couldn't be saved.
- **Two tabs that estimate different stones at the same instant enter only one.**
- **A tab that's still on an earlier version can't save a ledger that has something newer in it,** such as readings.
  It says that its changes couldn't be saved, and leaves the ledger as it was. Its own estimate then never
  enters, even after a reload. A tab from before the sender's verdict does save the ledger. But if it moves in a
  link's try while no newer tab is open, that try's verdict is worded as for the player's own cuts.

One more follows from the rule that an entry comes from the only three cuts made. If a stone's first cut is made
in one tab at the very moment that a link to it is opening in another, the link wins, and the try is practice.

### Other limits

- An address such as `?stone=4.` opens a random stone, and a link that's damaged before `cuts=` gets no message.
- The seller's slice is the best of twelve directions, so a player's own face can beat it.
- With forced colors, the report's bars vanish, though their figures stay.

## What's proved

These hold for every stone and every order of moves. The claims are in site/src, in the files named.

They share two gaps. They don't rule out a panic. And they're about the rules, and not the page that
uses them: what it draws or prints, and when it saves or loads a try, are only tested.

**The stone and its cuts** (attempt, boulder, grid, round, stone, tally)

- The stone that's counted, and the one that's handed over for drawing, are the one that its number names.
  It never changes during a try.
- The true share is an exact count of the green cells among all the stone's cells, rounded to a tenth of a
  percent. Each face is counted exactly too, and all the parallel faces in a direction add up to the stone.
- A face has the cells whose centers are within half a cell of its cut, give or take a thousandth of a
  cell. So no cut bares a thick part of the stone.
- A cut is refused only for the reasons above, or because three have been made. It then changes nothing,
  and the reason that's given is true.
- There's no report without three different cuts and an estimate. Within a try, no move takes either back.
- Only a cut face has a reading. An estimate is taken only with three readings or none, and no move
  changes them afterward.

**The report** (reading, report, round, survey, wording)

- The reading error and the sampling error add up to the miss. All three are within a tenth of a point of
  the exact fractions.
- The sampling error, the eye and the allowance add up to the miss too. They and the cost follow the rules above.
- The estimate has no effect on the sampling error. With readings, it has none on the eye or the average slip.
- Each reading is compared with its own face. What the readings come to, and the average slip, are weighed
  by cells and rounded as the rules say. What they come to doesn't depend on how green the faces are.
- The worst-read face has the largest slip, and is the earliest on a tie.
- The verdict follows the rules above. It weighs the sampling error against the average slip, or against the
  reading error if there are no readings. It blames neither at three points or less, and never only the
  smaller. So the eye is never blamed if every slip is within three points.
- The verdict is "Trust your readings" only if they were nearer the truth than the estimate.
- When a green-hearted stone's sampling is blamed, the tip says to cut nearer the middle just if the faces were
  too dull, and to try the ends just if they were too green. No other report gets either tip.
- Errors are only said to hide each other if the eye and the sampling error are opposite, are both over
  three points, and would have done so with no allowance.
- A chart has every parallel slice of 50 cells or more, in order, with its true count. The charts' top is the
  lowest multiple of 10%, from 10% up, that holds those slices and the stone's share.
- The seller's slice is a real face of at least 1,000 cells, with its true count. That there is one, and
  that it's the greenest of those tried, is only tested.

**The ledger** (attempt, ledger, practice)

- Practice earns no entry. Any other finished try earns one, made from its own stone's truth.
- The ledger takes an entry just when it has never had that stone, and clearing it forgets no stone.
  An unfinished try at a stone that it has had is practice.
- Its averages are those of the last ten entries, to the nearest tenth of a point.

**Resuming, tabs and the next stone** (attempt, joining, next_stone, practice)

- A try that's resumed from its save has the same cuts, readings and estimate, and practice stays practice.
- No edited save gives a try that breaks the rules for cuts and readings. But cuts do come back if their save
  is edited, deleted or lost.
- *Try this stone again* works only on a finished try, and gives an uncut, unread stone, as practice.
- If two tabs have different copies of one try, joining them keeps an estimate if either has one, with the
  readings that it was made with. It also keeps every cut of both, unless the joined try is practice.
- Before an estimate, joining gives each face the reading that was changed more often. Finding a face's reading
  in each copy is only tested.
- A later try at a stone replaces an earlier one. But two tries that start at the same moment count as one.
- The next stone is another unplayed one, or any other if all have been played. Finding which have been played
  is only tested.

**Links** (attempt, link, opened_link)

- A link holds only its stone and three cuts, in order, so readings and the estimate make no difference to it.
- A link's cuts read back as they were written. That they and the checksum match letter for letter is checked
  each time that a link is opened.
- A link changes nothing in an unfinished try that has a cut, or in a try on its own three faces.
- A link that was copied from a report opens the present try if that has its cuts. If not, it's refused just
  when that try is unfinished and has a cut.
- Otherwise it starts a practice try with the sender's cells and faces, and no readings or estimate. That the
  tab then shows this try, or says that it couldn't, is only tested.
- A try that a link starts is marked as the sender's choice of cuts. No move, resuming or joining of its copies
  loses the mark, and *Try this stone again* doesn't keep it. The verdict's words for it are only tested.

## What's only tested

- Growing a boulder from its number. One stone of each habit is pinned cell for cell, so that a new
  version can't change it unnoticed. Generated numbers give a stone of a fair size, with no green
  on its outside. One run over all 99,999 found 108,484 to 175,693 cells, from 4.7% to 70.6% green.
- That the saw's direction is always a unit long, and that a cut goes where the saw's line showed, or
  strays no further than the rule above says.
- That a perfect eye is never blamed, on three parallel faces of 500 cells or more. With smaller
  faces, the cards together can be three points from the count.
- Everything that's drawn or shown. Tests read back the report, the charts and the ledger, and
  compare a later stone with a fresh tab at its address.
- What a box accepts, and the words and tips about the eye and the allowance.
- That nothing is given away before the estimate, but for the dull specks on the rind that mark jade
  just beneath. Two very different stones give the same words, with the same readings or with none, and
  no bright green shows through. Good and bad readings of one stone give the same elements, attributes,
  computed styles and pictures, apart from the figure that they come to (test/hints.mjs).
- That a link's text has nothing of how green the stone is: one link is pinned letter for letter. That
  the checksum catches damage, which it could miss about once in four billion times. Copying a link,
  finding it in the address, and saving its try. The test browser always copies, so a stand-in refuses
  for it, and a real refusal was checked by hand.
- Links that are opened together, with the tabs hearing of each other in a chosen order, and in a real race
  (test/links.mjs).
- That the rind stays on, only real cuts are shown, and the address names the stone. `tested claim`s in
  bench.stet and game.stet check these after each event of a page test, but not in the released page.
- That a card's picture is within a tenth of a point of its counted share, on generated stones and
  cuts, and that the opened stone is about as green. A picture is smoother than the cells, so the
  edge of its green is moved to match the count, usually by a fraction of a cell.
- That each move and reading is saved and each first estimate entered, so the two rules for what the
  browser keeps are only tested as a whole. So is the rule that no reload or tab changes a reading after
  the estimate. A player who wanders among tabs, stones and links is compared with a plain model.
- Back and Forward, how a resumed stone lies, old saves and full storage. The test browser has no
  back/forward cache, so a page that's restored from one was checked by hand.
- The ledger's verdict and plots, and a phone's screen.
- That every picture comes back after Chromium's GPU process is crashed (test/restart.mjs).
- That scrolling changes nothing. Every slider is swiped at every stage on an emulated phone, and a flick is
  stopped on a chart (test/coasting.mjs).
- That evenly spaced cuts beat three through the middle, on average. That a tip will help is
  otherwise a rule of thumb.

## The code

| In site/src | |
|-|-|
| The rules | grid, grain, tally, stone, reading, typed, round, attempt, practice, joining, link, opened_link, old_save, next_stone, report, survey, ledger, wording |
| Growing a boulder | boulder, deposit, field, noise, vector |
| Painting, by rays in Wasm, onto a 2D canvas | scene, sheet, piece, ray, saw, colors, ghost, render, polish, painter, canvas |
| The state | game, bench, saves, records, motion |
| The views | app, masthead, stage, captions, sawing, estimating, reporting, sending, faces, boxes, profile, slider, reviewing |

The page uses Stet's look, icons, dialogs, toasts, data table and gestures. It leaves out extra/zoomable,
since a drag here turns the stone and doesn't pan a picture, and widgets/shortcuts, since the only
keys are the arrows on the focused stone. It leaves out widgets/range_slider, which has two thumbs, and
doesn't use gestures on a slider, since that takes the finger from the browser's scrolling. A refused cut is explained beside the saw's controls
and not in a toast, so that the reason stays until the saw is moved. A mistake in a box is explained beside
it for the same reason, and a link that wasn't used is explained in the panel.
