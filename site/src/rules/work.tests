import ./samples { first_puzzle, hale, okafor, true_overlap }

fn pinned_at(overlap: Overlap) -> Work {
  Work { crossed: first_puzzle().pair.overlaps.filter(other => other != overlap) }
}

test "pins carry motifs across, and take them away again" {
  pair = first_puzzle().pair
  var work = pinned_at(true_overlap)
  work.sew(pair, hale("C1"), :heart)
  expect work.shown(pair, okafor("B1")) == :heart and work.shown(pair, hale("B1")) == :star
  work.reopen(pair.overlaps[0])
  expect work.shown(pair, okafor("B1")) is none and work.shown(pair, hale("B1")) is none
  expect work.shown(pair, hale("C1")) == :heart
}

test "a shared square is unpicked from either chart" {
  pair = first_puzzle().pair
  var work = pinned_at(true_overlap)
  work.sew(pair, hale("C1"), :heart)
  work.sew(pair, okafor("B1"), none)
  expect work == pinned_at(true_overlap)
}

test "a square that's pinned to a given one can't be changed" {
  pair = first_puzzle().pair
  var work = pinned_at(true_overlap)
  work.sew(pair, hale("B1"), :moon)
  expect work == pinned_at(true_overlap) and work.is_given(pair, hale("B1"))
}

test "a wrong square that was sewn before the pins can still be unpicked" {
  pair = first_puzzle().pair
  var work = Work {}
  work.sew(pair, hale("B1"), :moon)
  work.crossed = pinned_at(true_overlap).crossed
  expect work.shown(pair, hale("B1")) == :moon and not work.is_given(pair, hale("B1"))
  work.sew(pair, hale("B1"), none)
  expect work.shown(pair, hale("B1")) == :star
}

test "the last overlap can't be crossed off" {
  var work = pinned_at(true_overlap)
  expect not work.cross_off(first_puzzle().pair, true_overlap)
}

test "the work is finished only when every square is sewn and the map is settled" {
  puzzle = first_puzzle()
  var work = Work { sewn: puzzle.answer.cloth }
  expect not work.is_finished(puzzle)
  work.crossed = pinned_at(true_overlap).crossed
  expect work.is_finished(puzzle)
  work.sew(puzzle.pair, hale("A2"), none)
  expect not work.is_finished(puzzle)
}

test "sewing a square to match its twin leaves the twin sewn once the pins are out" {
  pair = first_puzzle().pair
  var work = Work {}
  work.sew(pair, hale("C1"), :star)
  work.sew(pair, okafor("B1"), :heart)
  work.crossed = pinned_at(true_overlap).crossed
  work.sew(pair, hale("C1"), :heart)
  work.reopen(pair.overlaps[0])
  expect work.shown(pair, hale("C1")) == :heart and work.shown(pair, okafor("B1")) == :heart
}
