import ./samples { first_puzzle, hale }
import ./wedding { Wedding }

test "crossing off clashes goes by unmarked sewing, even where that costs the right overlap" {
  pair = first_puzzle().pair
  var work = Work {}
  work.sew(pair, hale("B2"), :moon)
  cross_off(edit work, pair)
  expect work.open(pair).map(it => pair.name_of(it))
    == ["3 columns, 1 row up", "2 columns, 1 row up", "2 columns, level"]
}

test "where every overlap clashes, the first that the given squares allow stays open" {
  puzzle = Wedding(:from_album(9)).puzzle
  pair = puzzle.pair

  // Each chart has its other completion, which breaks no rule and suits no overlap.
  var work = Work { sewn: puzzle.rival }
  expect pair.overlaps.all(it => pair.has_clash(puzzle.rival, it))
  cross_off(edit work, pair)
  expect work.open(pair).map(it => pair.name_of(it)) == ["3 columns, 2 rows up"]
  expect to_cross_off(work, pair) == []
}

test "where given squares clash in every open overlap, the first stays open" {
  pair = first_puzzle().pair
  var work = Work { crossed: pair.overlaps.filter(it => it.down != 1) }
  cross_off(edit work, pair)
  expect work.open(pair).map(it => pair.name_of(it)) == ["3 columns, 1 row down"]
}

test "a save with every overlap crossed off has no clashes to cross off" {
  pair = first_puzzle().pair
  expect to_cross_off(Work { crossed: pair.overlaps }, pair) == []
}
