# Three Cuts in Jade

This is a web page that teaches you to judge a whole from a few samples. A dull boulder hides veins, clouds
and pockets of jade. You saw it three times, study the faces, and estimate how much of the whole is green.
The rind then dissolves, and a report tells you whether you misread the faces or chose misleading cuts.

## Playing a round

The page is written in Stet, and needs Node 22.15 or later. Start it from this folder:

    stet run --watch

Then open http://127.0.0.1:8080/?stone=4, which always gives the same stone, and play this round.

1. **Saw the stone at −20, 3 and 25.** The slider shows no numbers, but it starts at 0, and an arrow key moves
   it by one. So tab to *Slide the saw*, press ← 20 times, and press *Saw here*. Go 23 to the right for the
   second cut, and 22 more for the third. You could drag the stone to turn it, but leave it as it lies for now.
2. **Read the faces as 18, 32 and 41,** by typing on each card how green it looks. Readings are optional.
3. **Estimate the whole stone at 26,** since these faces look too good, and press *Dissolve the rind*.

The stone is 25.5% green, so you missed by +0.5 points. The report splits that miss in three:

| Part | Points | What it means |
|-|-|-|
| Sampling error | +4.6 | Your faces were 30.1% green, which flatters the stone. |
| Eye | −0.1 | Your readings came to 30.0%, so you saw the faces well. |
| Allowance | −4.0 | You bid four points below your readings. |

The eye and the allowance together are the reading error, of −4.1. The verdict is "Your sampling needs the work".

Now you can turn the bare jade, slide through the slices that you didn't cut, and see the one that a seller
would have shown you. The *Ledger* shows which way you err over your last ten stones. To set a friend the same
stone, send her its address. To have her judge your very faces, press *Copy a link to these cuts*.

## How far it can be trusted

Stet proves, for every stone and every order of moves, that the stone never changes during a try, that its
share and its faces are counted exactly, and that the errors add up to the miss. It also proves the rules for
the verdict, for the ledger's entries, for resuming a try and for what a link does to one.

Growing a boulder is only tested. So is all that the page draws or prints, and when it saves or loads a try.
Stet's pages are experimental, and this one has only been tried in Chromium. There's a
[fuller account](#whats-proved) after the rules.

    stet prove
    stet test --scripts # also needs Chromium
    stet release        # writes the site to site/dist

## The rules

A *try* is one round at a stone, from its first cut to its estimate.

### Rules that must always hold

The few exceptions are under [Limits](#limits).

1. The stone is fixed before the first cut, and its true share is an exact count of its green cells.
2. The sampling error and the reading error add up to the miss, exactly as shown. So do the sampling error, the
   eye and the allowance.
3. With readings, the estimate never changes the eye or the slips, and nothing changes a reading after the estimate.
4. Before the estimate, nothing tells how good a reading is.
5. No reload, tab, Back or visit to another stone gives a cut or an estimate back.
6. Every new ledger entry is the first estimate of its stone, from the only three cuts made in it.
7. A tab that opens a link shows the sender's faces, cell for cell, or says that it couldn't.
8. A link tells nothing of the sender's readings or estimate, or of how green the stone is.
9. No link erases a reading of an unfinished try, makes a begun first try practice, or takes back an estimate of
   the present try on its own three faces.

### Cuts and readings

- A stone is about 140,000 cells, each green or not. The rind counts as stone.
- A face is the cells whose centers are within half a cell of the cut. It's the same cut from either side.
- Along a diagonal of the cells' grid, a face would count for much more or less than its size. So for
  about one aim in thirty, the saw strays from its line, by less than three degrees.
- A cut is refused, at no cost, if it repeats a plane exactly or would bare fewer than 200 cells. So is
  one whose direction isn't a unit long, which only an edited save or link can have.
- A cut face takes a reading, which can be changed or erased until the estimate. The rind stays on
  unless all three faces are read, or none.
- Every box takes a whole number from 0 to 100, with or without "%". Any other text keeps the rind on
  in its tab. It isn't saved, so after a reload, or in another tab, that face is unread.
- Scrolling never changes the estimate, the saw or a card. A finger moves a slider or a chart only by a tap or a
  sideways drag, and a touch that stops a coasting page isn't a tap. A drag on the stone turns it, and doesn't scroll.
- If the browser's graphics restart, every picture comes back by itself, and nothing else changes.

### The report

- Three readings *come to* their mean. In that, in the faces' share and in the average slip, each face is weighed
  by its cells, and a cell where two cuts cross counts on both. Every share and average is rounded to a tenth of a
  percent, with halves away from zero, before it's used.
- **Sampling error** is the faces' share less the stone's. **Reading error** is the estimate less the faces'
  share. Without readings, shading an estimate on purpose can't be told from misreading.
- **Eye** is what the readings come to, less the faces' share. **Allowance** is the estimate, less what
  they come to. Its **cost** is the size of the miss, less the size that it would have with no allowance.
- A face's **slip** is its reading less its share. The **average slip** has no signs.
- Without readings, the reading error stands for the eye, its size stands for the average slip, and there's no cost.
  That goes for the ledger's averages and its plot of errors too, where each of the last ten stones counts equally.
- The verdict weighs the average slip against the sampling error's size. Up to three points is good. If both are
  larger, both need work, unless one is at least twice the other. But a cost that's over three points, and larger
  than both, gets "Trust your readings". In a try that a link started, the sampling is called the sender's.
- When the eye is blamed, alone or with the sampling, the face with the largest slip is named, whatever
  its size, and the earliest on a tie.
- Errors are only said to hide each other if the eye and the sampling did so, without the allowance's help.
- The tip on sampling goes by how the stone's jade lies. For a green heart, it sends the saw toward the middle
  if the faces were duller than the stone, and toward the ends if they were greener.
- The three charts show slices of 50 cells or more. They share one top: the lowest multiple of 10% that holds
  every bar and the dashed line.

### Tries, tabs and what the browser keeps

- The browser keeps every stone's cuts, readings and estimate as they're made, and a stone opens where it was
  left, lying as it did for its last cut, with the saw where it was. Tabs on one stone share all this and follow
  each other, but another tab's reading moves neither the stone nor the saw.
- A link or an old save doesn't say how the stone lay, so the stone is given the shortest turn that puts the saw
  in its last cut.
- If two tabs cut at the same moment, both cuts are spent. If that makes more than three, the try becomes practice.
  If they differ over a face, as after a failed save, the one that has changed its reading more often wins. If
  they estimate at the same moment, the estimate that's stored stands, with its own readings.
- Only *Try this stone again*, on the report, or a link starts a new try, with no readings. Any try at a
  stone that has been estimated says "Practice", and leaves the ledger alone.
- *Clear the ledger* empties only the ledger. Cuts stay, and its stones still count as estimated.
- The address names the stone. *New stone* and *Next stone* each add a step to the history. They choose another
  stone that has been neither cut nor estimated, while there is one. So does an address that names no stone.
- If the browser won't store a stone, the page says so, and remembers it until a reload. The round can
  be finished, but an estimate that can't be stored isn't entered, since its cuts may have come back.
  There's room for 10,000 stones.

### Links

Every report has a link, which holds the stone's number, its three cuts in order, and a checksum. If the browser
won't copy it, it's shown for copying by hand. Opening one does the first of these that applies, and the address
then becomes the plain one.

1. A link that's damaged, or has a cut that the saw would refuse, isn't used at all. It opens what its plain
   address would, and the page says so. One that's cut short, or has a digit or its stone changed, is damaged.
2. If the stone's present try has the link's three cuts, in any order and from either side, the link opens
   that try as the plain address would, finished or not.
3. An unfinished try with any cut refuses the link, even if it's practice. The page says to finish that try and
   open the link again.
4. The link starts a new try, as practice, with its cuts made, the rind on and every box empty.

Of two links to one stone that are opened together, either may win, and the other's tab gives that refusal.
A tab says so whenever it lacks its link's faces, until it sees an estimate made, the stone is tried again,
or it's reloaded or goes to another stone.

### Old and edited saves

- An earlier version's ledger still opens, and its stones count as estimated. The earliest versions kept one save
  for each tab, which is taken up if nothing is kept for its stone.
- A try that an earlier version saved doesn't say who chose its cuts, so its verdict is worded as for the
  player's own.
- An old or edited save is replayed up to the first move that's refused, such as a cut of under 200
  cells. That cut is free. If a cut or an estimate came after it, the try becomes practice, since
  the player has seen what that showed. An edited save with an estimate and only some readings opens
  without them.

## Limits

A try or a ledger entry can be lost in these ways, which the owner has accepted.

- **A link with other cuts replaces a finished try,** without asking, and Back doesn't return to it. A first
  try's ledger entry stays, but nothing stays of a practice report.
- **A refused link waits until the try under way is finished,** so its faces are then judged knowing the truth.
- **A browser that crashes can lose its last minute of saves.** Cuts and an estimate then come back, and the entry goes.
- **With storage full, a try is lost on a reload,** a link's try too. The stone opens as it was last saved, which
  may be uncut and not practice, even if its truth has been seen. Other tabs don't know of the unsaved try, so a
  link that's opened in one, once there's room, can replace it.
- **With room for an estimate but not for its entry, the entry is lost for good.** The page says that it
  couldn't be saved.
- **Two tabs that estimate different stones at the same instant enter only one.**
- **A tab that's still on an earlier version can't save a ledger that has something newer in it,** such as readings.
  It says that its changes couldn't be saved, and leaves the ledger as it was. Its own estimate then never
  enters, even after a reload. A version that has readings, but doesn't record who chose the cuts, does save the
  ledger. But if it moves in a link's try while no newer tab is open, that try's verdict is worded as for the
  player's own.

One more follows from the rule that an entry comes from the only three cuts made. If a stone's first cut is made
in one tab at the very moment that a link to it is opening in another, the link wins, and the try is practice.

These other limits lose neither a try nor an entry.

- An address such as `?stone=4.` opens a random stone, and a link that's damaged before `cuts=` gets no message.
- The seller's slice is the best of twelve directions, so a player's own face can beat it.
- With forced colors, the report's bars vanish, though their figures stay.

## What's proved

These hold for every stone and every order of moves, and the claims are in the files named. They don't rule out
a panic, and they're about the rules, and not the page that uses them.

**The stone and its cuts** (attempt, boulder, grid, round, stone, tally)

- The stone that's counted, and the one that's handed over for drawing, are the one that its number names.
  It never changes during a try.
- The stone and each face are counted exactly, and all the parallel faces in a direction add up to the stone.
  A face has the cells that the rules say, give or take a thousandth of a cell, so no cut bares a thick part.
- A cut is refused only for the reasons above, or because three have been made. It then changes nothing,
  and the reason that's given is true.
- There's no report without three different cuts and an estimate, and no move within a try takes either back.
  Only a cut face has a reading. An estimate is taken only with three readings or none, and fixes them.

**The report** (reading, report, round, survey, wording)

- The errors add up to the miss. The miss, the reading error and the sampling error are within a tenth of a
  point of the exact fractions. The estimate has no effect on the sampling error, nor, with readings, on the eye
  or the average slip.
- Each reading is compared with its own face. What the readings come to, the eye, the allowance, its cost, the
  average slip and the worst-read face follow the rules. The first doesn't depend on how green the faces are.
- The verdict follows the rules. The eye is never blamed if every slip is within three points, and the verdict is
  "Trust your readings" only if they were nearer the truth than the estimate.
- A green heart's two tips are given just when the rules say. Errors are only said to hide each other if the eye
  and the sampling error are opposite, are both over three points, and would have done so with no allowance.
- The charts' slices, their counts and their top follow the rules. The seller's slice is a real face of at least
  1,000 cells, with its true count. That there is one, and that it's the greenest of those tried, is only tested.

**The ledger** (attempt, ledger, practice)

- Practice earns no entry. Any other finished try earns one, made from its own stone's truth.
- The ledger takes an entry just when it has never had that stone, and clearing it forgets no stone.
  An unfinished try at a stone that it has had is practice.
- Its averages are those of the last ten entries, to the nearest tenth of a point.

**Resuming, tabs and the next stone** (attempt, joining, next_stone, practice)

- A try that's resumed from its save has the same cuts, readings and estimate, and practice stays practice.
  No edited save gives a try that breaks the rules for cuts and readings. But cuts do come back if their save
  is edited, deleted or lost.
- *Try this stone again* works only on a finished try, and gives an uncut, unread stone, as practice. A later try
  replaces an earlier one, but two that start at the same moment count as one.
- Joining two tabs' copies of a try keeps an estimate if either has one, with the readings that it was made with.
  It keeps every cut of both, unless the joined try is practice. Before an estimate, it gives each face the
  reading that was changed more often. Finding a face's reading in each copy is only tested.
- The next stone is another unplayed one, or any other if all have been played. Finding which have been played
  is only tested.

**Links** (attempt, link, opened_link)

- A link holds only its stone and three cuts, so readings and the estimate make no difference to it. Its cuts read
  back as they were written. That they and the checksum match letter for letter is checked each time that it's opened.
- A link changes nothing in an unfinished try that has a cut, or in a try on its own three faces.
- A link that was copied from a report opens the present try, is refused, or starts a practice try, just as the
  rules say. A try that it starts has the sender's cells and faces. Which message follows at that moment is
  proved too. That the tab shows the try and the message, and when the message goes, are only tested.
- A try that a link starts is marked as the sender's choice of cuts. No move, resuming or joining of its copies
  loses the mark, and *Try this stone again* doesn't keep it. The verdict's words for it are only tested.

## What's only tested

- **Growing a boulder.** One stone of each habit is pinned cell for cell. Generated numbers give a stone of a fair
  size, with no green on its outside.
- **The saw.** Its direction is a unit long, and a cut goes where its line showed, or strays no further than the
  rule says. A perfect eye is never blamed on three parallel faces of 500 cells or more. With smaller faces, the
  cards together can be three points from the count.
- **Everything that's drawn or shown,** on a phone too, with what a box accepts and the ledger's verdict. A card's
  picture is within a tenth of a point of its count, and the opened stone is about as green. For that, the edge
  of the green is moved, usually by a fraction of a cell.
- **That nothing is given away before the estimate,** but for the dull specks that mark jade just beneath the rind.
  Very different stones give the same words, and good and bad readings look alike (test/hints.mjs).
  `tested claim`s check that the rind stays on, only real cuts show and the address names the stone, after each
  event of a page test, but not in the released page.
- **That each move is saved and each first estimate entered.** So it's only tested that no reload or tab gives a
  move back, changes a reading after the estimate or spoils an entry. A player who wanders among tabs, stones and
  links is compared with a plain model. Back and Forward, how a resumed stone lies, old saves and full storage
  have tests too. The back/forward cache was only checked by hand.
- **Copying and opening a link,** and two that are opened together, in a real race too (test/links.mjs). One link
  is pinned letter for letter, to show that it has nothing of the jade. The checksum could miss damage about once
  in four billion times. A stand-in refuses to copy, and a real refusal was checked by hand.
- **That scrolling changes nothing** (test/coasting.mjs too), and that pictures survive a graphics restart
  (test/restart.mjs).
- **That evenly spaced cuts beat three through the middle,** on average. That a tip will help is otherwise a
  rule of thumb.

## The code

| In site/src | |
|-|-|
| The rules of one try | grid, grain, tally, stone, reading, typed, round, attempt, report, survey, wording |
| The rules beyond it | ledger, practice, joining, link, opened_link, old_save, next_stone |
| Growing a boulder | boulder, deposit, field, noise, vector |
| Painting, by rays in Wasm, onto a 2D canvas | scene, sheet, piece, ray, saw, colors, ghost, render, polish, painter, canvas |
| The state | game, bench, saves, records, motion |
| The views | app, masthead, stage, captions, sawing, estimating, reporting, error_line, sending, faces, boxes, profile, slider, reviewing |
| Helpers that the tests share | playing, planting, figures, pixels, samples |

The page uses Stet's look, icons, dialogs, toasts, data table and gestures. It leaves out extra/zoomable,
since a drag here turns the stone and doesn't pan a picture, and widgets/shortcuts, since the only
keys are the arrows on the focused stone. It leaves out widgets/range_slider, which has two thumbs, and
doesn't use gestures on a slider, since that takes the finger from the browser's scrolling. A refused cut is explained beside the saw's controls
and not in a toast, so that the reason stays until the saw is moved. A mistake in a box is explained beside
it for the same reason, and a link that wasn't used is explained in the panel.
