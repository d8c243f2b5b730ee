import ./chart { Ban, Chart }
import ./grid { Grid, Square }
import ./pair { Pair }

const by_one = Overlap { down: 0, across: 2 }
const by_two = Overlap { down: 0, across: 1 }

// A chart of one row of three squares.
fn strip(picture: Str, bans: [Ban] = [], counts: [Count] = []) -> Chart {
  Chart { width: 3, height: 1, given: Grid.drawn(picture), bans, counts }
}

fn start(left: Chart, right: Chart, overlaps: [Overlap] = [by_one, by_two]) -> Board {
  Board.start(Pair { left, right, overlaps })
}

fn at(side: Side, column: Int) -> Place { Place { side, square: Square { row: 0, column } } }
fn ban(one: Motif, other: Motif) -> Ban { Ban { one, other } }
fn stars(wanted: Int) -> Count { Count { row: 0, motif: :star, wanted } }

test "nothing follows from charts that have no rules" {
  expect next_steps(start(strip("H.."), strip("..M"))) == []
}

test "a square takes the last motif that bans and a full row leave it" {
  left = strip("H.S", bans: [ban(:heart, :heart), ban(:moon, :star)], counts: [stars(1)])
  expect next_steps(start(left, strip("..."))) == [:sew(at(:left, 1), :tree, :nothing_else_fits)]
}

test "a row takes a motif wherever it fits, if it needs all of those squares" {
  right = strip("H..", bans: [ban(:heart, :star)], counts: [stars(1)])
  expect next_steps(start(strip("..."), right))
    == [:sew(at(:right, 2), :star, :row_needs(stars(1)))]
}

test "a motif doesn't fit a row whose gaps are all needed by others" {
  moon = Count { row: 0, motif: :moon, wanted: 1 }
  board = start(strip("H..", counts: [stars(1), moon]), strip("...", counts: [stars(1), moon]))
  expect Motif.all.filter(motif => board.fits(none, at(:left, 1), motif)) == [:star, :moon]
  expect Motif.all.all(motif => board.fits(none, at(:right, 1), motif))
}

test "an overlap is crossed off if it lays one motif on another" {
  board = start(strip(".HS"), strip("H.."))
  expect next_steps(board) == [:cross_off(by_one, :clash(at(:left, 2)))]
}

test "an overlap is crossed off if it carries a motif to where it's banned" {
  board = start(strip(".H.", bans: [ban(:heart, :heart)]), strip("H.."))
  expect next_steps(board) == [:cross_off(by_one, :nothing_fits(at(:left, 2)))]
}

test "an overlap is crossed off if it overfills a row, or starves one" {
  crowded = start(strip("...", counts: [stars(1)]), strip("SS."))
  expect next_steps(crowded) == [:cross_off(by_two, :too_many(:left, stars(1)))]
  starved = start(strip("...", counts: [stars(2)]), strip("HH."))
  expect next_steps(starved) == [:cross_off(by_two, :too_few(:left, stars(2)))]
}

test "motifs are carried across only when one overlap is left" {
  (left, right) = (strip("..."), strip("M.."))
  expect next_steps(start(left, right)) == []
  var board = start(left, right, overlaps: [by_one])
  deduce(edit board)
  expect board.cloth.left == Grid.drawn("..M")
}

test "deduction ends even on charts that have no solution" (pair: Pair) {
  var board = Board.start(pair)
  deduce(edit board)
  expect next_steps(board) == []
}
