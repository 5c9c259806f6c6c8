# Reviews

The three bugs below have since been fixed. So have the scroll that moved a slider, a link's replacing a try that's
under way or on its own faces, and README.md's line on earlier versions. The owner accepts the other points as limits.

## 2027-01-09, a second look, at f96e75f

Two small bugs were found, and neither changes a figure. Everything here was seen in the released page, in
Chromium. The code hasn't changed since the review below, so its bug and its questions are still open.

### Bug 1: a player who cut only the ends is told to cut the ends

- **Input.** Saw stone 2, unturned, at −28, 25 and 28, and estimate 2.
- **The right answer.** A tip that doesn't send her further wrong. Her cuts missed the green heart, so she needs
  one nearer the middle: −20, 0 and 20 give a sampling error of +1.4. The page is there to teach her sampling.
  README.md calls the tips rules of thumb, but this one is the opposite of what its own report shows.
- **What it did.** It said "Your sampling needs the work" and "Your faces were duller than the stone", by 7.2
  points. Its only tip was "Cuts through the middle flatter a green heart. Give the ends their turn."
  Going further out, to −30, 29 and 32, made the error −8.4 and got the same tip. Stone 15 gets it too.

### Bug 2: if the browser's graphics restart, the faces go blank and stay so

- **Input.** With Chromium drawing through its GPU process, saw stone 4 at −20, 3 and 25. Then restart that
  process, as a driver's reset would. Here that was the debugging command `Browser.crashGpuProcess`, with
  `--enable-gpu --use-angle=swiftshader --ignore-gpu-blocklist --enable-gpu-rasterization`.
- **The right answer.** The stone and the faces are drawn again once the browser has restored their canvases,
  which it did by itself. The player has to study the faces, and the page still asks her to read them.
- **What it did.** The stage and all three cards were empty, with no message, in three runs of three. Turning the
  stone brought back the stage. The cards stayed empty through *Look closer* and the report, until a reload.

### For the owner to decide

1. **On a touch screen, a scroll that starts on a slider moves it.** A plain slider does the same in Chromium, so
   this isn't counted as a bug. The phone was an emulated one, 390 by 750.
   - Type an estimate of 26, and swipe straight up from its slider to reach *Dissolve the rind*. The estimate
     became 76. The box shows that, but once the button is pressed it can't be taken back.
   - The saw moved from 3 to 21 in the same way.
   - Each chart is a slider, and they're over a third of the cards' height. Scrolling down a report turned two
     cards into "Beside cut 2" and "Beside cut 3", which hid her own faces and slips.
2. **An estimate in a tab that's on an earlier version is lost from the ledger.** README.md says that such a tab
   drops the ledger's readings, but it doesn't save the ledger at all. Leave stone 5 open in 8449b22, finish
   stone 4 with readings in today's page, and then finish stone 5. The old tab says "Your changes couldn't be
   saved on this device." Reloaded as today's page, it has the report, with no "Practice" and no entry. A tab on
   f6a8496 does this even without readings, and one on 4158973 saves its entry. That line of README.md should change.
3. **A plain address with a stray character opens a random stone, with no message.** `?stone=4.` and `?stone=4)`
   do, as when the address ends a sentence. README.md allows it, but two friends then play different stones.
4. **The seller's slice can be duller than the player's own.** Saw stone 3 at −26, 24 and 28. The last face is
   53.3% green, in 1,477 cells, and the seller "would show you" one of 49.3%. It's only the best of those tried.
5. **Two tabs that estimate different stones at the same instant enter only one.** It happened in three runs of
   three with no gap, and in none with 20 ms or more, so a player is unlikely to meet it.
6. **Two small things in the look.** At 320 pixels wide, *Try this stone again* runs out to the panel's border.
   With forced colors, the report's bars vanish, though their figures stay.

### What else was tried, and held

- Saves and ledgers made by real builds of those three earlier versions, opened in today's page. An old tab on the
  same stone didn't disturb today's readings or a link's try.
- 1,170 random clicks, drags, slides, readings, Backs and Forwards, with the animations running. No cut or
  estimate came back, nothing was thrown, and the page always had as many faces as its save.
- Typing a reading while the third cut ends, *New stone* or a dialog during a cut, holding Enter on *Saw here*,
  and pressing *Next stone* twice, by mouse and by touch, on a slowed processor too.
- Estimating in a tab that had been frozen, or restored by Back, after the ledger had grown elsewhere.
- 10,000 turned and read stones fit in storage, and the page and the ledger then opened in under half a second.
  All 300 rows of a ledger could be scrolled to at four screen sizes. Memory didn't grow over 150 new stones.
- Whole rounds with storage blocked, with the workers' script missing, and with the Wasm file missing.

Other browsers, real phones and screen readers weren't tried.

## 2027-01-09, at 13daa08

One bug was found, and it needs close timing. Everything here was seen in the built page, in Chromium.
Links A and B are the ticket's cases 1 and 5, both to stone 4:

    A  ?stone=4&cuts=961.0.280.-20_961.0.280.3_961.0.280.25_268117746
    B  ?stone=4&cuts=961.0.280.-10_961.0.280.12_961.0.280.25_3010697200

### Bug: of two links opened together, one shows the other's faces, with no warning

- **Input.** In a fresh browser, middle-click A and then B on a page that has both, within 0.2 s.
  Estimate 26 in A's tab. It happened in all nine runs with a gap of 0 to 0.2 s, and in none with 0.3 s or more.
- **The right answer.** A's tab has A's faces, of 1,958, 2,865 and 1,626 cells, which are 30.1% green. Or else
  it says "This link's cuts couldn't be used." The ticket says that a link's faces must be the sender's,
  cell for cell, and that the page says so if a link isn't used. With a longer gap, B's tab does say so.
- **What it did.** Both tabs showed B's faces, as "Practice", and neither had a message. The report in A's tab
  had faces of 2,711, 2,541 and 1,626 cells, at 27.0%, and its button copied link B. So the friend compares
  her eye with the sender's on different faces, and can't tell.

### For the owner to decide

README.md gives or implies the first four, so they aren't counted as bugs.

1. **A refused link can only be opened by seeing the answer first.** Cut stone 4 once at 0, and open A. The
   page says to finish that try, which dissolves the rind, so the friend then judges the sender's faces
   knowing the truth. Practice blocks a link too, though no ledger entry is at stake: open A and then B, and
   B is refused with "You have other cuts in this stone", when she has made none.
2. **A link replaces work without asking, and Back doesn't return to it.**
   - Open A, read two faces, and tap the link again. Both readings are gone.
   - Open your own link to check it. Your report goes, in its own tab too, and only its ledger entry stays.
     A practice report has no entry, so nothing of it stays.
   - Cut stone 4 at 3 in a first try, and open A. That try is gone, and stone 4 can never enter the ledger.
3. **A crash can give cuts and an estimate back.** Chromium was killed ten seconds after a report. The stone
   reopened at "Cut 2 of 3", with no "Practice" and no ledger entry, though the player had seen the truth.
4. **If storage is full, a link's try is lost on a reload.** The page warns that it isn't saved. The stone then
   opens uncut and isn't practice, even if she had finished the link's round.
5. **If there's room for the estimate but not for its entry, the entry is lost for good.** With 40 characters
   free, the page said "Your changes couldn't be saved on this device." After a reload the report was there
   and the entry wasn't, and making room didn't bring it back.
6. **A link that's damaged before `cuts=` gets no message.** With `&amp;` for its `&`, or cut short to
   `?stone=4&cut`, it opens stone 4 uncut. With `%26` for its `&`, it opens a random stone.

### What else was tried, and held

- Forty rounds on dragged stones, with stones 1 and 99,999 and estimates of 0 and 100. The errors, verdicts and
  charts' tops matched sums done separately from the cell counts, and so did the ledger's averages.
- Links from ten turned and dragged stones gave the sender's pictures and counts, and copied back the same.
  Links from an oddly named folder, or with `&fbclid=` or a fragment, opened as practice, and those
  with a lost digit, a trailing full stop, a bad stone or a repeated cut were refused with the message.
- Copying over plain HTTP, checked by pasting, and with copying refused, on an emulated phone.
- A link opened in another tab during a cut and during the dissolve, Back and Forward, clearing and sorting the
  ledger, double clicks on *Dissolve the rind* at five window sizes, and odd text in a box.
- Gaps that README.md or the last closing note names. Good and bad readings had the same colors after a
  four-second hover. In 13,350 sets of three faces under 500 cells, on 300 stones, a perfect eye was at most
  1.5 points out. A separate copy of the saw's rule strayed for 1 aim in 29, by 2.2 degrees at most.

Tabs that run an earlier version, other browsers and real phones weren't tried.
