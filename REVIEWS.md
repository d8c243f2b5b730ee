# Reviews

## 2027-01-08, at def0844

Two small bugs. I saw no lost work, panic, wrong hint or ambiguous puzzle.

### What I tried

All of it was on the built site in Chromium, with phones only emulated.

- The album and 36 invented weddings of every kind, with numbers up to 4294967295, read off the page
  and solved by brute force. Each has one solution, and each chart at least two. Hints joined them all.
- 20,000 random moves in eight weddings, then a reload. Some 890 were "Cross off clashes", 62 of them
  with every open overlap clashing. Each crossed off the right tiles, and Undo and Redo were exact.
- Two tabs, a frozen tab, Back to a cached page, double clicks, keys, and 17 odd links.
- Damaged saves, a save that's cut short, full storage, and 1,000 saved couples (the album took 1 s).
- Windows from 320 to 1366 px wide. At 1366 by 650, no hint of 21 weddings covers the map's buttons.

### Bugs

**1. The page says that the plain steps have run out while there's one, as its Rules define them.**

- Input: open `?wedding=tricky-cradle-999999`, and follow 8 hints.
- Right answer: the Rules and the advice agree. The Rules call a plain step "sewing a square that the
  rules settle", and say that those leave a Tricky wedding with four or more overlaps. Park's own rules
  still settle two squares. Row 2 takes two hearts and a tree, D2 is a heart, and a heart never touches
  a tree. So A2 is a tree and C2 a heart.
- What it did: it says Tricky, and "The plain steps have run out", with 4 of 6 open. Sew those two and
  press "Cross off clashes", and the charts are pinned. Sewing alone then joins the quilt, which the
  Rules call Gentle. In weddings 3, 4, 5 and 8 too, that advice shows while a chart's own rules settle a
  square, such as the moon at Duarte C4 in wedding 3.
- The grade is right by the owner's ticket (7380075), which counts only sewing "for a reason that a
  hint gives today". The player is never told that. README.md had the same words, which I've corrected.

**2. On a small phone that's held sideways, "Map" doesn't bring "Cross off clashes" into view.**

- Input: open wedding 9 at 667 by 331, which is a 667 by 375 screen less a browser's bar. Press "Map".
- Right answer: the button shows. The ticket says that "a phone's 'Map' button brings it into view".
- What it did: the advice hides the whole button, and the "2 down" row of tiles, so the map seems to
  have one button and 12 tiles. Scrolling further reaches them. It's the same at 640 by 336, and at 568
  by 320 and 740 by 304 "Cross it off" is hidden too. 667 by 375 and 844 by 340 are fine.

### For the owner to decide

- **Should "Cross off clashes" work while a ban or a count is broken?** In wedding 1, sew a heart at
  Hale B1, which is marked at once, and press it. The right overlap, "3 columns, level", goes with the
  others, and stays crossed off when the heart is unpicked. Undo or a hint brings it back. The ticket
  allows this, but the button lacks the warning of a tried overlap, "If your sewing is right".
- **Should it pin the charts when every open overlap clashes?** The last session chose that, and it
  works as README.md says. The pinned overlap may be a wrong one, and the advice names a broken ban
  before the clash.
- **Should a save that's cut short keep what it can?** With its last nine characters gone, every
  wedding and every "Joined" is lost, with no notice. That's a limit that the owner has accepted.
- **Is 1,000 moves enough Undo?** README.md gives no limit, but after 1,101 moves, Undo went back 1,000.

## 2027-01-08, at ee4fb4f

No new bug. The code hasn't changed since the review above, so its two bugs are still open.

### What I tried

I looked where that review didn't. All but the first line was on the built site in Chromium, with
phones only emulated. A long press on a real phone, a screen reader and other browsers are still untried.

- 30,688 new couples of all twelve kinds, from a native build of the rules. None panicked or hung. The
  slowest, tricky-single-886 and tricky-cradle-400, took about 5 s in the browser.
- The last screen of 43 weddings, which have every overlap of every map among them. The joined quilt,
  its gold line, its numbers and both completions of each chart agree with the rules on the page.
- 200 boards of random sewing, chalk and crosses, 180 of them pinned. All 6,566 hints agreed with the
  answer, they joined every quilt, and Undo went back from the last screen to the same board.
- Hosting in a subfolder, blocked storage, storage that another tab clears, an inventor that fails to
  load and then loads, and eight slow couples left while they were awaited.
- Quick presses on a tile, a square and Undo, by mouse and by touch, and a double click on an album
  card, which sews nothing beneath it. Keys after the focus is lost, and behind the Rules.
- Dark mode, dark high contrast, a 24 px default font, and every hint of five weddings in nine windows.
- Gaps that README.md names. Carried chalk goes at an unpin. A crash of the browser lost only the two
  moves just before it. Where two counts need one square, neither is marked, but a hint finds the mistake.

### For the owner to decide

- **Should a long hint leave its square clear on a small phone that's held sideways?** At 667 by 331,
  follow 40 hints in wedding 9, and ask for another. The hint covers the lower half of Bell F5, which it's
  about, until the player scrolls. That was so for 3 of 176 hints, and for none on an upright phone.
- **Should Alt+Left still be the browser's Back after a press on a square?** While a square has the
  focus, the page takes Alt+Left and Cmd+Left as the plain arrow, and cancels what the browser would do.
- **Should the keys work on other layouts?** With a Russian layout, the H key gives no hint. With a
  French one, the key for stars needs Shift. I sent those as key events, with no real keyboard.
