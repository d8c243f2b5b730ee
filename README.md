# Two Quilts, One Wedding

This is a logic puzzle in a web page. Two families each bring an unfinished quilt chart to a wedding.
Alone, each chart can be completed in at least two ways, but somewhere the two share a patch. You work
out where, and carry what you learn between the charts until one joined quilt emerges. There's just one
answer, and you never have to guess.

## Start it

It's written in Stet, whose pages are experimental, and it has only been tried in Chromium.

    stet run --watch    # serves it at http://127.0.0.1:8080, and needs Node 22.15 or later
    stet test --scripts # runs the tests, some of them in Chromium. The script needs Python 3
    stet prove          # proves the claims
    stet release        # writes the site to site/dist

## How to play

Each square of a chart holds one **motif**: a heart, a star, a tree or a moon. A few are given, and you
**sew** the rest by choosing a motif and pressing a square. Each family has two kinds of rule, which
apply only to its own chart:

- A **ban**, shown under the chart, names two motifs that never touch along an edge. Corners may meet.
- A **count**, shown beside a row, says exactly how many of a motif belong in it. Each row has two.

The charts slide over each other without turning, and squares that lie on each other hold the same
motif. The **map** has a tile for each of the 6, 10 or 15 possible **overlaps**. Its columns say how many
columns the charts share, and its rows say how far the second chart lies up or down.

Press a tile to try its overlap, and each chart shows through the other. If it lays one motif on a
different one, that's a **clash**. Press the tile again to cross it off, and a third time to reopen it.
The last overlap can't be crossed off, and it **pins** the charts together. What you sew in the shared
patch then shows on both charts, where the other family's rules can work on it.

### The first moves of wedding 1

Open http://127.0.0.1:8080/?wedding=1, and press Restart if you've played it before.

1. Press the tile under "3" and beside "1 down". The advice says "This overlap lays the heart at Okafor
   A2 on the star at Hale B3. Cross it off!" Press "Cross it off".
2. Press "Cross off clashes" to do the same for any other clash. The map says "4 of 6 still open".
3. Hale row 1 takes two hearts, and Hale bans a heart from touching the tree at A1. So choose hearts,
   and press Hale C1 and D1.
4. Okafor row 3 takes two stars, and a star can't touch the tree at D4. So choose stars, and press
   Okafor A3 and C3. Row 2's one star can't touch another, so press B2 as well.
5. Press "Cross off clashes" again. The map says "Pinned together", and the star that was given at
   Okafor A1 now shows at Hale B1 too.

### Tools

- **Unpick** empties a square that you sewed. Where two pinned squares clash, unpicking one leaves the
  other, which then shows on both charts.
- **Rule out** leaves a **chalk** note that a motif can't go on an empty square. The pins carry chalk
  across as they do motifs, and what they carried goes when the charts are unpinned.
- **Hint** points out a mistake if there is one, and otherwise gives a next step with its reasons.
- **Undo** goes back up to 1,000 moves. It lasts until the wedding is reloaded or left, or another tab
  changes its work.
- **Restart** doesn't ask first, since Undo takes it back. A reload straight afterward makes it final.
- **Rules** lists the keys. They go by the character that's typed, so some keyboard layouts need Shift
  or the buttons. An arrow with Alt, Ctrl or Cmd is left to the browser.

The page **marks** a broken ban, and a count that's exceeded or has too few empty squares left. Each
count is judged alone, so two that need the same square aren't marked.

### Cross off clashes

This button crosses off every open overlap where two given or sewn motifs clash, and no other, as one
move for Undo. It doesn't look at the chalk or the answer, and an overlap that would only break a ban or a
count stays open. It reopens nothing, and leaves the sewing and the chalk alone. An overlap that you're
trying stays so unless it's crossed off.

It's disabled when it has nothing to cross off, and while a ban or a count is marked on either chart,
though you can still cross off by hand or take a hint. It trusts a mistake that isn't marked, so a wrong
square can cost you the right overlap. If every open overlap clashes, it keeps the first on the map where
no two given squares clash, or else just the first. The charts are pinned there, with the clash ringed.

### Grades

A **plain step** is one of these:

- sewing a square where only one motif fits
- sewing a motif in a row whose count needs every square that it fits
- crossing off an overlap where two motifs clash

A motif fits a square if the motifs already beside it and its row's counts allow it, on both charts if
they're pinned there. The grade beside the title says how far plain steps take you from the given
charts, in whatever order you take them. Your work never changes it.

| Grade | When the plain steps run out |
|-|-|
| Gentle | One overlap is left, and the quilt is joined |
| Middling | Two or three overlaps are still open |
| Tricky | Four or more are still open |

From there, try each open overlap, and look for a family's rule that it would break. The advice says
when that time has come, unless a ban or a count is marked. It goes by the board alone, so it never gives
away a hidden mistake. A hint offers a plain step whenever there is one. Looking further ahead isn't a
plain step, but it can settle more squares, and can make a wedding easier than its grade.

### The album and links

The album has nine weddings in three sizes, and invents a new couple of any size and grade on request.
The last screen shows two completions of each chart, and its "A new couple" keeps the size and the grade.

A new couple usually arrives in under a second, and the album works meanwhile. The slowest kind is a
Tricky single. Of 100 of those, half came within 0.5 s, 99 within 3 s, and the last in 5.8 s. slow/waits.py
measured that in Chromium on a four-core Linux machine, so a phone may take longer.

The address names the puzzle, so you can send it to a friend. A link such as `?wedding=tricky-double-7`
gives a grade, a size and a number from 0 to 4294967295, and an older one such as `cradle-7` has no grade.
Either kind always names the same puzzle. The couple's names go by the number, but `gentle-cradle-7`,
`tricky-cradle-7` and `cradle-7` are three weddings, each with its own work and card.

A new couple has a card in the album while they have work, and for good once they've been joined. The
card gives a grade if the link does. It goes under their size, with the most recently worked on first.
Undo, Redo and Restart count as work for that order, and a look doesn't.

### Saved work

Work is kept in the browser, and the album opens each wedding as you left it, even from an earlier
version's save. A browser that's killed may lose its last minute of moves.

If one wedding's work can't be read, that wedding alone starts afresh, with no notice, and every "Joined"
stays. But all the weddings are saved as one text, and if that isn't JSON at all, every one starts afresh.
A saved wedding gets a card only if its name is spelled as the page saves it, so `cradle-07` gets none.

### Phones and tablets

On a phone or a tablet, the toolbar has a button that goes to each chart and one for the map. They keep
the overlap that you're trying.

A phone that's held sideways has the toolbar in one row, and the advice in a column of its own, where it
never covers the charts or the map. If a hint is too long for that column, its words scroll. This layout
is for windows from 560 to 959 px wide and under 464 px high, at the usual size of font. In a narrower
low window, the advice can cover part of the map or a hint's square until you scroll.

## What's proved

The proofs are about the game's logic, in site/src/rules, where `is_completion` and `is_solution` state
its rules. A proof doesn't rule out a crash or an endless wait, unless its line says so.

- **Puzzles.** Each is checked as it's made. One that passes has exactly one solution among the map's
  overlaps, the charts share a patch in it, and each chart has a second completion. Work with no mistake,
  done in any order, has a next deduction until everything is settled. No deduction loses a solution.
- **Grades.** Plain steps, taken in any order, end as the table above says. A link's wedding has the
  grade that was asked for, because the inventor checks that on every call and tries again.
- **Finishing.** The work counts as finished exactly when it shows the answer, pinned at the right
  overlap. Until then there's always a hint. From any work at all, following hints joins the quilt, and
  does so without a crash or an endless wait.
- **Hints.** What a hint calls a mistake is one, and it offers a step only if no wrong cross, square or
  chalk shows. The step is right, its reason is true and enough to settle it, and following the hint makes
  it. A step that isn't plain comes only when no plain one is left, and never in a Gentle wedding.
  Following a hint never takes back a square, a cross or chalk that was right. "Unpick it for me" takes
  that motif out, sews nothing, and changes only that square and the one that it's pinned to.
- **Advice.** At a clash, it never says outright to cross off the right overlap. The plain steps count as
  having run out exactly when several overlaps are open and there's no plain step. If the work has no
  mistake, one of those overlaps can then be crossed off. Putting a hint or the advice into words never
  crashes.
- **Marks.** Every broken ban is found, and nothing else is. A count is called met, exceeded or out of
  room exactly when it is. Work that's right so far is never marked, and a full chart that breaks its
  family's rules always is.
- **Sewing.** It never hides a given square, and leaves the map and the chalk alone. It changes just one
  square and the one that it's pinned to, which then match unless the first was given. What was sewn on
  the second stays, unless it's the motif that's unpicked or another goes over it. A motif that the pins
  carried across goes when they do.
- **Chalk.** Chalking an empty square adds or removes just that note, on both pinned charts, and chalking
  a full one does nothing. Rubbing out removes just the notes that were meant. Neither touches the sewing
  or the map.
- **The map.** Crossing off or reopening an overlap changes nothing else, and the last can't be crossed
  off. "Cross off clashes" takes just the overlaps that its section says, changes nothing else, and has
  none to take exactly when a press would do nothing. It never costs the right overlap unless a square
  was sewn wrongly. Which overlap stays when all of them clash is only tested.
- **Saved work.** The list of weddings that were played has each one that has work or was joined, once,
  and no other. A move records that wedding's work, changes no other's, and never takes a "Joined" away.
  A save that can be read whole is never altered by the repair for damaged ones.

## What's only tested

Everything else is only tested, including that the page calls the logic rightly and shows its answers.

- **The inventor finds a puzzle that passes the check.** Tests try generated seeds, look at each chart's
  size, bans and counts, and see every overlap of every map come out as an answer, at every grade.
- **The helpers that the claims share with the code are right,** such as counting a row, which squares
  touch, and what the pins show. A brute-force model that uses none of them solves the album and 51 invented
  puzzles (rules/album.tests). Another takes plain steps at random, as the Rules word them, and has to agree
  with the grade and the advice (rules/grade.tests).
- **A hint's words are true.** In random plays, a reader who knows neither the answer nor the solver checks
  each sentence and each lit square of every step (rules/doubter.tests). The words for mistakes, and the
  advice, are tested by examples.
- **A link keeps its meaning.** Tests record the puzzles of the album, forty older links of each size, and
  ten links of each grade and size (rules/links.tests). The browser is held to six of those.
- **Saved work comes back, and damage costs no other wedding anything.** Tests open the first version's
  text, and damage each part of a save (shelf.tests, rules/saves.tests). The album's cards and their order
  are compared with a plain account of random visits in two tabs.
- **The page shows what it should.** After each of some 900 random presses, its squares, chalk, tiles and
  tools are compared with a plain model (model.tests). Other tests cover the grades, hints, album, last
  screen, keys, full storage and the example above.
- **What you need is in sight.** The top of layout.tests lists which windows are promised what. On a
  sideways phone, there may be room for only a chart's top rows. An album of 200 new couples has to fit a
  phone too.
- **The built site works in Chromium.** test/built_site.py reads the colors of the marks, which have to show
  in high-contrast mode too. It times a large album, uses the album while a couple is awaited, sees the notice
  if the inventor doesn't load, and checks that Undo's is the only key with Alt, Ctrl or Cmd that the page takes.

No test checks the colors of the text or the pictures, or the animations.

## The code

| In site/src | What it has |
|-|-|
| rules/grid, chart, pair | The rules of the game |
| rules/board, deduce, grade, puzzle | Deduction, how far the plain steps go, and the check of a puzzle |
| rules/soundness, progress, any_order | Lemmas: deduction loses no solution, and it and the grade hold in any order |
| rules/bed, invent, album, wedding | The three sizes, and where puzzles come from |
| rules/work, clashes, saves | The player's moves, and how they're saved |
| rules/faults, advice, hint, explain | What the page says of those moves |
| game, shelf, address, keys | The page's state |
| app, views/ | What's drawn. app.css lists the layouts, and where each begins |
| playing, sight, rules/samples, rules/saving | The tests' helpers, each in a .tests file |

Links and saved work name an invented puzzle by its number, so a change to the inventor or to the
deductions can spoil them. rules/links.tests gives warning.

The page has only a light theme, and uses Stet's look, icons, dialog, tooltips, shortcuts and extra/undo.
It leaves out extra/data_table, since a chart has nothing to sort or filter, and widgets/list_keys, which
moves along one axis where a chart has two. It has no widgets/tabs, since a phone's buttons scroll and hide
nothing, and no toasts, since advice has to stay for as long as it's true.
