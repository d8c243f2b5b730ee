# Two Quilts, One Wedding

A logic puzzle in a web page. Two families bring unfinished quilt charts, and each chart alone has
several completions. Somewhere they share a patch. Prove where, and one joined quilt emerges.

It's written in Stet, whose pages are experimental. It has only been tried in Chromium.

    stet run --watch    # serves it at http://127.0.0.1:8080, and needs Node 22.15 or later
    stet test --scripts # runs the tests, a few of them in Chromium. The script needs Python 3
    stet prove          # proves the claims
    stet release        # writes the site to site/dist

## How to play

1. **Sew** what a family's rules settle. Choose a motif, and press a square.
2. **Try an overlap** on the map, and each chart shows through the other. If it's impossible, press
   it again to cross it off. A third press reopens it. "Cross off clashes" crosses off every open
   overlap where two motifs clash, with no need to try them first.
3. **Carry deductions across.** The last overlap pins the charts together. What you sew or rule out
   in the patch then shows on both, where the other family's rules can work on it.

A hint points out a mistake if there is one, and otherwise gives a next step with its reasons. The
album has nine weddings in three sizes, and invents new couples of any size and grade on request. The
address names the puzzle, so you can send it to a friend. Work is kept in the browser. The Rules
button lists the keys. An arrow with Alt, Ctrl or Cmd is left to the browser.

The map's columns say how many columns the charts share, and its rows say how far the second chart
lies up or down. On a phone or a tablet, the toolbar has a button that goes to each chart and one for
the map. They keep the overlap that's being tried.

On a phone that's held sideways, the toolbar is one row, and the advice has a column beside the charts
and the map, so it never covers them. If a hint is too long for that column, its words scroll. That
layout is for a window that's from 560 to 959 px wide and under 464 px high, at the usual size of font.

A new couple has a card in the album while they have work, and for good once they've been joined. It
goes under their size, with the most recently worked on first. Undo, Redo and Restart count as work
for that order, and a look doesn't.

## Grades

A **plain step** is one of these:

- sewing a square where only one motif fits
- sewing a motif in a row whose count needs every square that it fits
- crossing off an overlap where two motifs clash

A motif fits a square if the motifs already beside it and its row's counts allow it, on both charts if
they're pinned there. Looking further ahead isn't a plain step. It can settle more squares, and can make
a wedding easier than its grade. The page's Rules say the same.

A wedding's grade says how far plain steps take you from the charts as they were given.

| Grade | When the plain steps run out |
|-|-|
| Gentle | One overlap is left, and the quilt is joined |
| Middling | Two or three overlaps are still open |
| Tricky | Four or more are |

From there, try each open overlap, and look for a family's rule that it would break. The advice says
when that time has come, unless a ban or a count is broken. It goes by the board alone, so it never
gives away a hidden mistake. A hint offers a plain step whenever there is one.

The grade is beside the title, and your work never changes it. On the last screen, "A new couple" keeps
the size and the grade.

A link such as `?wedding=tricky-double-7` has a number from 0 to 4294967295, and always names the same
puzzle, of that grade and size. The couple's names go by the number. `gentle-cradle-7`,
`tricky-cradle-7` and the older `cradle-7` are three weddings, each with its own work and card. An
older link's card gives no grade.

A new couple usually arrives in under a second, and the album works meanwhile. The slowest kind is a
Tricky single. Of 100 of those, half came within 0.5 s and 99 within 3 s, and the last took 5.8 s.
slow/waits.py measured that in Chromium on a four-core Linux machine, so a phone may take longer.

## The rules that it keeps

- Each family bans some pairs of motifs from touching, and says exactly how many of two motifs
  belong in each row. Both apply only to that family's own chart.
- Squares that overlap hold identical motifs.
- Each chart alone has at least two completions, and the last screen shows two of each.
- Deduction across both settles the overlap and every square, with no guessing.
- A wedding's grade is true, in whatever order the plain steps are taken.

Where the brief was silent, I decided that squares touch along an edge and not at a corner, that
charts slide but don't turn, and that the overlap is one of the 6, 10 or 15 on the map.

"Cross off clashes" goes by the motifs that were given or sewn, and not by the chalk or the answer. An
overlap that would only break a ban or a count stays open. It never crosses off an overlap that has no
clash, never reopens one, and leaves the sewing and the chalk alone. A press is one move, so one Undo
takes it all back. The overlap that's being tried stays so unless it's crossed off, and the button is
disabled when it has nothing to cross off.

It's also disabled while a ban or a count is marked as broken on either chart. A mistake that isn't
marked leaves it as it is, so a wrong square can still cost the right overlap. Crossing off by hand,
and hints, work whatever is marked.

The last overlap is never crossed off. After an unmarked mistake, every open overlap may clash, and I decided
that "Cross off clashes" then leaves one: the first on the map where no two given squares clash, since
that could still be right, or else just the first. The charts are pinned there, with the clash ringed.

Where two pinned squares clash, unpicking one leaves the other, which then shows on both charts.

A wedding keeps its Undo until it's reloaded or left, or until another tab changes its work.

Every wedding that has readable work, or was ever joined, can be opened from the album, with its work
as it was left. Old links name the same puzzles, and old saved work still opens.

If one wedding's saved work can't be read, that wedding alone starts afresh, with no notice, and every
"Joined" stays. A saved key gets a card only if it names a wedding, spelled as the page saves it, so
"cradle-07" gets none.

## Limits

- Restart doesn't ask first, since Undo takes it back. A reload straight afterward makes it final.
- Undo goes back 1,000 moves.
- The keys go by the character that's typed, so some keyboard layouts need Shift or the buttons.
- A browser that's killed may lose its last minute of moves.
- In a low window that's under 560 px wide, the advice can still cover part of the map or a hint's square,
  until you scroll.
- All the weddings are saved as one text. If that isn't JSON at all, every one starts afresh.

## What's proved

The proofs are about the game's logic, in site/src/rules, where `is_completion` and `is_solution` state
its rules. That the page calls that logic rightly, and shows its answers, is only tested. A proof doesn't
rule out a crash or an endless wait, unless its line says so.

**Puzzles.** Each puzzle is checked as it's made. What's proved is that one which passes has all of this:

- There's exactly one solution among the map's overlaps, and the charts share a patch in it.
- Each chart has a second completion.
- Nobody has to guess. Work with no mistake, done in any order, has a next deduction until the overlap
  and every square are settled. No deduction loses a solution.

**Grades**

- Plain steps from the given charts, taken in any order until none is left, join a Gentle quilt. They
  leave a Middling one with two or three overlaps open, and a Tricky one with four or more
  (`grade_is_true`). A player who looks further ahead may find a wedding easier than its grade.
- A wedding whose link names a grade has that grade. The inventor checks that on every call, and tries
  again if it's wrong. Reading the grade from the link, and showing it, are only tested.

**Finishing and hints**

- The work counts as finished exactly when it shows the answer, pinned at the answer's overlap.
- Until then there's always a hint, and following hints joins the quilt, from any work at all. That
  comes to an end and never crashes (`hints_finish`).
- What a hint calls a mistake is one. It offers a step only if no wrong cross, square or chalk shows.
- That step is right, and following the hint makes it. The reason behind it, such as that no other
  motif fits, is true of the board and is enough to settle it.
- A hint crosses off an overlap for something other than a clash only when no plain step is left, and
  never in a Gentle wedding, whatever the player has done.
- "Unpick it for me" only unpicks. The square is then empty, or shows the other motif that was on the
  square it's pinned to. Nothing new is sewn, and nothing changes but those two squares.
- Following a hint never takes back a square, a cross or a chalk mark that was right.
- At a clash, the advice never says outright to cross off the right overlap.
- The plain steps count as having run out exactly when several overlaps are open and the board has no
  plain step. If the work has no mistake, one of those overlaps can then be crossed off. That the advice
  says so, unless a ban or a count is broken, is only tested.
- Putting a hint or the advice into words never crashes. What the words say is only tested.

**Marks**

- Every broken ban is found, and nothing else is.
- A count is called met or exceeded exactly when it is, and out of room exactly when its row has too
  few empty squares left. Each is judged alone, so two counts that need the same square aren't marked.
- Work that's right so far is never found to break a ban or a count. A full chart that breaks its
  family's rules always is.

**Moves.** Once the charts are pinned, a square's twin is the square of the other chart that it lies on.

- Sewing never hides a given square, and changes no square but one and its pinned twin. Unless the
  square was given, those two then match. It leaves the map and the chalk alone.
- What was sewn on the twin stays, unless it's the motif that's unpicked, or another goes over it.
- A motif that the pins carried across goes when the charts are unpinned. The same rule for chalk is
  only tested.
- Chalking an empty square adds or removes just that mark, on both pinned charts, and chalking a full
  one changes no mark. Rubbing out removes just the marks that were meant. Neither touches the sewing
  or the map.
- Crossing off or reopening an overlap does so, and leaves the other overlaps, and what was sewn and
  chalked, alone. The last overlap can't be crossed off.
- "Cross off clashes" changes nothing while a ban or a count is broken, as the marks above judge them.
- It crosses off only open overlaps where two given or sewn motifs clash. With nothing marked, it crosses
  off all of those, right or wrong, except that one stays if none would otherwise. It reopens nothing, and
  leaves what was sewn and chalked alone. It never costs the right overlap unless a square was sewn wrongly.
- That button is disabled exactly when a press would change nothing. Which overlap stays when all of
  them clash, what's tried afterward, and Undo are only tested.

**Saved work.** These are about the record of play that the page holds. That it comes back the same from
the browser's storage, and what's rescued from a damaged save, are only tested.

- The list of weddings that were played has each one that has work or was joined, once, and no other.
- A move records that wedding's work, and changes no other's. It never takes a "Joined" away.
- A save that can be read whole is never altered by the repair for damaged ones.

## What's only tested

- **That the check passes any puzzle, and that the inventor finds one.** Tests try generated seeds,
  and see every overlap of every map come out as an answer, at every grade. They also see that the
  charts have the size that was asked for, and that each family has its bans, and counts two motifs in
  each row.
- **Small helpers that the claims share with the code,** such as counting a row, which squares touch,
  and what the pins show. A brute-force model, which uses none of them, tries every completion and
  overlap of the album and of 51 invented puzzles (rules/album.tests). Another takes plain steps in a
  random order, as the Rules word them. It has to leave the overlaps that the grade says, and run out
  just when the advice says so (rules/grade.tests). The model of the workbench, below, has pins of its own.
- **A hint's words.** A doubting reader, who knows neither the answer nor the solver, checks that each
  sentence is true of the board, that together they settle the step, and that the right squares are
  lit. They read every step on offer in random plays of the album and of invented puzzles
  (rules/doubter.tests). The words for mistakes, and the advice, are tested by examples.
- **What a link means.** The names, squares, bans, counts and overlap are pinned for the album, for
  at least forty older links of each size, and for ten of each grade and size (rules/links.tests). For
  six links, the browser is held to the same couple and squares. Work that the first version saved has to open.
- **The album's cards for new couples,** and their order. They're compared with a plain account of
  random visits in two tabs (shelf.tests). With 200 of them, the album has to fit a phone.
- **That damage costs no other wedding anything.** Generated JSON is put in place of one wedding's work
  (rules/saves.tests), and the page is opened with nine kinds of damage in each part of the text.
- **The page.** After each of some 900 random presses, its squares, tiles and tools are compared with
  a plain model (model.tests). Other tests read back the labels, marks, grades, hints, album and last
  screen, and cover the keys, saving, full storage, two tabs at once, links, and the fit on a phone.
  In nine sizes of window, the focus and a square of each hint have to be clear of the advice and the
  toolbar. In five small ones, a press has to bring the map or a chart into sight, though a phone that's
  held sideways may have room for only a chart's top rows. In 32 windows of such a phone, "Map" has to
  show every tile and both buttons while a hint is open, and each tool has to be at least 40 px each way.
  At 1366 by 650, no hint of three weddings covers either of the map's buttons.
- **The built site.** test/built_site.py reads the colors of a square's rings, a broken count, the
  patch's line and the chalk's stroke. Those marks, and the ones for a broken ban, a tracing, the map,
  the tools in hand and the open wedding, have to show in high-contrast mode too. It also times an
  album of 200 new couples, uses the album while a couple is awaited, and sees the notice for a worker
  that doesn't load. It presses some 50 keys with Alt, Ctrl and Cmd, and the page may take only Undo's.

No test checks the colors of the text or the pictures, or the animations.

## The code

| In site/src | What it has |
|-|-|
| rules/grid, chart, pair | The rules of the game |
| rules/board, deduce, puzzle | Deduction, and the check of a puzzle |
| rules/grade | How far the plain steps go |
| rules/soundness, progress, any_order | Lemmas: deduction loses no solution, and it and the grade hold in any order |
| rules/invent, album, wedding | Where puzzles come from |
| rules/work, faults, advice, hint, explain | The player's moves, and what the page says of them |
| rules/saves | The work on every wedding, as it's saved |
| game, shelf, address, keys | The page's state |
| app, views/ | What's drawn |

Links and saved work name an invented puzzle by its seed, so a change to the inventor or to the
deductions can spoil them. rules/links.tests gives warning.

The page uses Stet's look, icons, dialog, tooltips, shortcuts and extra/undo. It leaves out
extra/data_table, since a chart is a board with nothing to sort or filter; widgets/list_keys, which
moves along one axis where a chart has two; widgets/tabs, since a phone's buttons scroll to a chart or
the map, and hide neither of the others; and toasts, since advice has to stay for as long as it's
true. It has only a light theme.
