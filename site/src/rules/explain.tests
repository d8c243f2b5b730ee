import ./samples { hale, okafor, true_overlap }

fn words_for(hint: Hint, sewn: [(Place, Motif)] = [], is_pinned: Bool = false) -> List<Text> {
  wedding = Wedding(:from_album(1))
  var board = Board.start(wedding.puzzle.pair)
  for (place, motif) in sewn { board.cloth.put(place, motif) }
  if is_pinned { board.open = [true_overlap] }
  explanation = explain(wedding, board, hint)
  [explanation.headline] + explanation.reasons
}

test "a hint for a square's last motif says why each other motif doesn't fit" {
  expect words_for(:step(:sew(hale("B1"), :star, :nothing_else_fits))) == [
    "Hale B1 has to be a star.",
    "Not a heart: a heart can’t touch the tree at Hale A1.",
    "Not a tree: a tree can’t touch the tree at Hale A1.",
    "Not a moon: a moon can’t touch the tree at Hale A1.",
  ]
}

test "a hint for a row's last square cites the other family's rule where that's the reason" {
  moons = Count { row: 1, motif: :moon, wanted: 1 }
  hint = Hint.step(:sew(hale("D2"), :moon, :row_needs(moons)))
  expect words_for(hint, sewn: [(okafor("B1"), :tree)], is_pinned: true) == [
    "Hale D2 has to be a moon, for its row to reach 1 moon.",
    "Not at A2: a moon can’t touch the tree at Hale A1.",
    "Not at B2: the heart at Okafor A2 lies there.",
    "Not at C2: it’s also Okafor B2, and a moon can’t touch the tree at Okafor B1.",
  ]
}

test "a hint names the motif that can't be carried across, and the rule against it" {
  expect words_for(:step(:cross_off(Overlap { down: 1, across: 2 }, :nothing_fits(hale("C3")))))
    == [
      "This overlap would carry the heart at Okafor A2 to Hale C3.",
      "But Hale row 3 takes no hearts.",
    ]
}

test "a hint says which row an overlap would overfill or starve" {
  none_wanted = Count { row: 2, motif: :heart, wanted: 0 }
  two_wanted = Count { row: 3, motif: :heart, wanted: 2 }
  expect words_for(:step(:cross_off(Overlap { down: 1, across: 2 }, :too_many(:left, none_wanted))))
    == ["Hale row 3 takes no hearts, but this overlap would give it 1."]
  starved = Hint.step(:cross_off(Overlap { down: 1, across: 1 }, :too_few(:left, two_wanted)))
  expect words_for(starved, sewn: [(okafor("A3"), :star)]) == [
    "This overlap would leave Hale row 4 no room for 2 hearts.",
    "Not at A4: a heart can’t touch the tree at Hale A3.",
    "Not at B4: the star at Okafor A3 lies there.",
  ]
}

test "a hint's reasons say when a row has all of a motif, or needs all of its gaps" {
  sewn = [(hale("A2"), Motif.star), (hale("B2"), Motif.heart), (hale("C2"), Motif.star)]
  expect words_for(:step(:sew(hale("D2"), :moon, :nothing_else_fits)), sewn: sewn) == [
    "Hale D2 has to be a moon.",
    "Not a heart: Hale row 2 takes no more hearts.",
    "Not a star: Hale row 2 needs all its gaps to meet its counts.",
    "Not a tree: Hale row 2 needs all its gaps to meet its counts.",
  ]
}

test "a hint about two empty squares says why each motif fails one of them" {
  sewn = [
    (hale("A2"), Motif.star),
    (hale("B2"), Motif.heart),
    (hale("C2"), Motif.star),
    (okafor("D1"), Motif.tree),
  ]
  hint = Hint.step(:cross_off(Overlap { down: 1, across: 1 }, :nothing_fits(hale("D2"))))
  expect words_for(hint, sewn: sewn) == [
    "This overlap lays Okafor C1 on Hale D2, and no motif suits both.",
    "Not a heart: Hale row 2 takes no more hearts.",
    "Not a star: Hale row 2 needs all its gaps to meet its counts.",
    "Not a tree: Hale row 2 needs all its gaps to meet its counts.",
    "Not a moon: it’s also Okafor C1, and a moon can’t touch the tree at Okafor D1.",
  ]
}

test "an overfilled row is told how many it would get" {
  none_wanted = Count { row: 2, motif: :heart, wanted: 0 }
  hint = Hint.step(:cross_off(Overlap { down: 1, across: 2 }, :too_many(:left, none_wanted)))
  expect words_for(hint, sewn: [(okafor("B2"), :heart)])
    == ["Hale row 3 takes no hearts, but this overlap would give it 2."]
}
