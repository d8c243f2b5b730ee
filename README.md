# Two Quilts, One Wedding

A logic puzzle in a web page. Two families bring unfinished quilt charts, and each chart alone has
several completions. Somewhere they share a patch. Prove where, and one joined quilt emerges.

It's written in Stet, whose pages are experimental. It has only been tried in Chromium.

    stet run --watch    # serves it at http://127.0.0.1:8080, and needs Node 22.15 or later
    stet test           # runs the tests, a few of them in Chromium
    stet prove          # proves the claims
    stet release        # writes the site to site/dist

## How to play

1. **Sew** what a family's rules settle. Choose a motif, and press a square.
2. **Try an overlap** on the map, and each chart shows through the other. If it's impossible, press
   it again to cross it off. A third press reopens it.
3. **Carry deductions across.** The last overlap pins the charts together. What you sew or rule out
   in the patch then shows on both, where the other family's rules can work on it.

A hint points out a mistake if there is one, and otherwise gives a next step with its reasons. The
album has nine weddings in three sizes, and invents new couples on request. The address names the
puzzle, so you can send it to a friend. Work is kept in the browser. The Rules button lists the keys.

## The rules that it keeps

- Each family bans some pairs of motifs from touching, and says exactly how many of two motifs
  belong in each row. Both apply only to that family's own chart.
- Squares that overlap hold identical motifs.
- Each chart alone has at least two completions, and the last screen shows two of each.
- Deduction across both settles the overlap and every square, with no guessing.

Where the brief was silent, I decided that squares touch along an edge and not at a corner, that
charts slide but don't turn, and that the overlap is one of the 6, 10 or 15 on the map.

## What's proved

These hold for calls that return. The rules themselves are `is_completion` and `is_solution`.

- **Every puzzle has exactly one solution** among its map's overlaps, the charts share a patch in it,
  and **each chart has a second completion.** These are claims on the type `Puzzle`. Each puzzle is
  checked as it's made, and what's proved is that the check passes no bad one. That it passes any,
  and that the inventor finds one, are only tested.
- **No deduction loses a solution.** That deduction gets all the way is checked for each puzzle as
  it's made.
- **The move that a hint offers is right,** and what it calls a mistake is one. Its words are only
  tested, and so is there always being a hint until the quilt is joined.
- **Only the answer counts as finished.** That the answer does count is only tested.
- Sewing never hides a given square, and changes no square but one and its pinned twin. Unless the
  square was given, those two then match. The last overlap can't be crossed off.
- Work that's right so far is never found to break a ban. Finding those that are broken is only tested.

## What's only tested

- The claims share small helpers with the code, such as counting a row. So a brute-force model, which
  uses none of them, tries every completion and overlap of the album's nine puzzles.
- Page tests cover what's drawn, the controls and keys, Undo, saving, two tabs at once, links, and
  the fit on a phone.

## The code

| In site/src | What it has |
|-|-|
| rules/grid, chart, pair | The rules of the game |
| rules/board, deduce, soundness, puzzle | Deduction, its proof, and the check of a puzzle |
| rules/invent, album, wedding | Where puzzles come from |
| rules/work, faults, advice, hint, explain | The player's moves, and what the page says of them |
| game, shelf, address, keys | The page's state |
| app, views/ | What's drawn |

Links and saved work name an invented puzzle by its seed, so a change to the inventor or to the
deductions can spoil them. A test pins one seed to give warning.

The page uses Stet's look, icons, dialog, tooltips, shortcuts and extra/undo. It leaves out
extra/data_table, since a chart is a board with nothing to sort or filter; widgets/list_keys, which
moves along one axis where a chart has two; and toasts, since advice has to stay for as long as it's
true. It has only a light theme.
