import ./chart { Ban, Count }
import ./pair { Overlap }

const by_one = Overlap { down: 0, across: 2 }
const by_two = Overlap { down: 0, across: 1 }

// A row of three squares, which holds one each of two motifs.
fn strip(picture: Str, one: Motif, other: Motif) -> Chart {
  counts = [one, other].map(motif => Count { row: 0, motif, wanted: 1 })
  Chart { width: 3, height: 1, given: Grid.drawn(picture), bans: [], counts }
}

// The left chart is HST or HTS, and the right is TMH or MTH. They can only share the tree.
const smallest = Pair {
  left: strip("H..", :star, :tree),
  right: strip("..H", :tree, :moon),
  overlaps: [by_one, by_two],
}

test "two ambiguous charts settle each other" {
  puzzle = verify(smallest) else panic("refused")
  expect puzzle.answer.overlap == by_one
  expect puzzle.answer.cloth == Cloth { left: Grid.drawn("HST"), right: Grid.drawn("TMH") }
  expect puzzle.rival == Cloth { left: Grid.drawn("HTS"), right: Grid.drawn("MTH") }
}

test "a pair is refused if either chart can be finished alone" {
  left = Chart { ..smallest.left, bans: [Ban { one: :heart, other: :tree }] }
  for pair in [Pair { ..smallest, left }, Pair { ..smallest, right: strip("T.H", :tree, :moon) }] {
    expect solve(pair) is not none and verify(pair) is none
  }
}

test "a pair is refused if it has two solutions, or none" {
  expect verify(Pair { ..smallest, right: strip("..H", :tree, :star) }) is none
  expect verify(Pair { ..smallest, overlaps: [by_two] }) is none
}

test "a pair is refused if its map has an overlap twice" {
  expect verify(Pair { ..smallest, overlaps: [by_one, by_two, each(by_one, by_two)] }) is none
}
