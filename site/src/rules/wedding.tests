import ./board { Board }
import ./deduce { apply, next_steps }

test "every wedding of the album is verified, and is its bed's size" {
  wedding = Wedding(:from_album(each(1..=9)))
  expect Side.all.all(side => wedding.puzzle.pair.chart(side).width == wedding.bed.length)
}

expect album.size == 9

test "the first two weddings need no flaw but a plain clash" {
  puzzle = Wedding(:from_album(each(1, 2))).puzzle
  var board = Board.start(puzzle.pair)
  while next_steps(board).first_where(it => it is :sew(_, _, _) | :cross_off(_, :clash(_)))
      is some(step) {
    apply(edit board, step)
  }

  expect board.cloth == puzzle.answer.cloth
}

test "every wedding's key is read back as that wedding" (id: WeddingId) {
  expect WeddingId.parse(id.key()) == id
}

test "a key that names no wedding is refused" {
  expect WeddingId.parse(
    each("", "0", "10", "king-4", "double-", "double--4", "double-99999999999999999")
  ) is none
}

test "a key with a grade names its grade, its size and its number, in that order" {
  expect WeddingId.parse("tricky-double-7") == :invented(:tricky, :double, 7)
  expect WeddingId.parse("gentle-cradle-4294967295") == :invented(:gentle, :cradle, 4294967295)
  expect WeddingId.parse(
    each(
      "hard-cradle-7",
      "gentle-3",
      "cradle-gentle-7",
      "gentle-cradle-4294967296",
      "gentle",
      "gentle-",
      "gentle-cradle",
      "gentle-cradle--7",
      "gentle-gentle-cradle-7",
      "Gentle-cradle-7",
      "-cradle-7",
    )
  ) is none
}

test "a key's number may have a sign or leading zeros, so long as it's in range" {
  expect WeddingId.parse(each("03", "+3")) == :from_album(3)
  expect WeddingId.parse(each("cradle-00", "cradle-+0", "cradle--0")) == :invented(none, :cradle, 0)
  expect WeddingId.parse("gentle-cradle--0") == :invented(:gentle, :cradle, 0)
}

test "an invented couple come from two families" {
  wedding = Wedding(:invented(none, :cradle, each(1, 2, 3)))
  expect wedding.family(:left) != wedding.family(:right)
}

test "each family has its bans, and counts the same two motifs in every row" (id: WeddingId) {
  set_time_limit(120s)
  wedding = Wedding(id)
  for side in Side.all {
    chart = wedding.puzzle.pair.chart(side)
    counted = List.filled_by(
      chart.height,
      row => chart.counts.filter(it => it.row == row).map(it => it.motif),
    )
    expect chart.bans.size == wedding.bed.bans
    expect counted[0] is [one, other] and one != other
    expect counted.all(motifs => motifs == counted[0])
  }
}
