# Reviews

## 2027-01-09, at 13daa08

One bug was found, and it needs close timing. Everything here was seen in the built page, in Chromium.
Links A and B are the ticket's cases 1 and 5, both to stone 4:

    A  ?stone=4&cuts=961.0.280.-20_961.0.280.3_961.0.280.25_268117746
    B  ?stone=4&cuts=961.0.280.-10_961.0.280.12_961.0.280.25_3010697200

### Bug: of two links opened together, one shows the other's faces, with no warning

- **Input.** In a fresh browser, middle-click A and then B on a page that has both, within 0.2 s.
  Estimate 26 in A's tab. It happened in all nine runs with a gap of 0 to 0.2 s, and in none with 0.3 s or more.
- **The right answer.** A's tab has A's faces, of 1,958, 2,865 and 1,626 cells, which are 30.1% green. Or else
  it says "This link's cuts couldn't be used." The ticket says that a link's faces must be the sender's,
  cell for cell, and that the page says so if a link isn't used. With a longer gap, B's tab does say so.
- **What it did.** Both tabs showed B's faces, as "Practice", and neither had a message. The report in A's tab
  had faces of 2,711, 2,541 and 1,626 cells, at 27.0%, and its button copied link B. So the friend compares
  her eye with the sender's on different faces, and can't tell.

### For the owner to decide

README.md gives or implies the first four, so they aren't counted as bugs.

1. **A refused link can only be opened by seeing the answer first.** Cut stone 4 once at 0, and open A. The
   page says to finish that try, which dissolves the rind, so the friend then judges the sender's faces
   knowing the truth. Practice blocks a link too, though no ledger entry is at stake: open A and then B, and
   B is refused with "You have other cuts in this stone", when she has made none.
2. **A link replaces work without asking, and Back doesn't return to it.**
   - Open A, read two faces, and tap the link again. Both readings are gone.
   - Open your own link to check it. Your report goes, in its own tab too, and only its ledger entry stays.
     A practice report has no entry, so nothing of it stays.
   - Cut stone 4 at 3 in a first try, and open A. That try is gone, and stone 4 can never enter the ledger.
3. **A crash can give cuts and an estimate back.** Chromium was killed ten seconds after a report. The stone
   reopened at "Cut 2 of 3", with no "Practice" and no ledger entry, though the player had seen the truth.
4. **If storage is full, a link's try is lost on a reload.** The page warns that it isn't saved. The stone then
   opens uncut and isn't practice, even if she had finished the link's round.
5. **If there's room for the estimate but not for its entry, the entry is lost for good.** With 40 characters
   free, the page said "Your changes couldn't be saved on this device." After a reload the report was there
   and the entry wasn't, and making room didn't bring it back.
6. **A link that's damaged before `cuts=` gets no message.** With `&amp;` for its `&`, or cut short to
   `?stone=4&cut`, it opens stone 4 uncut. With `%26` for its `&`, it opens a random stone.

### What else was tried, and held

- Forty rounds on dragged stones, with stones 1 and 99,999 and estimates of 0 and 100. The errors, verdicts and
  charts' tops matched sums done separately from the cell counts, and so did the ledger's averages.
- Links from ten turned and dragged stones gave the sender's pictures and counts, and copied back the same.
  Links from an oddly named folder, or with `&fbclid=` or a fragment, opened as practice, and those
  with a lost digit, a trailing full stop, a bad stone or a repeated cut were refused with the message.
- Copying over plain HTTP, checked by pasting, and with copying refused, on an emulated phone.
- A link opened in another tab during a cut and during the dissolve, Back and Forward, clearing and sorting the
  ledger, double clicks on *Dissolve the rind* at five window sizes, and odd text in a box.
- Gaps that README.md or the last closing note names. Good and bad readings had the same colors after a
  four-second hover. In 13,350 sets of three faces under 500 cells, on 300 stones, a perfect eye was at most
  1.5 points out. A separate copy of the saw's rule strayed for 1 aim in 29, by 2.2 degrees at most.

Tabs that run an earlier version, other browsers and real phones weren't tried.
