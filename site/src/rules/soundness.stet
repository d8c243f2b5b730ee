// Lemmas that tie what a board rules out to the rules of the game. None of this is compiled.
import ./board { Board }
import ./chart { Chart, Count, is_completion }
import ./grid { Grid, Motif, Square }
import ./pair { Overlap, Place, Quilt, Side, is_solution }

pub spec fn is_part_of(chart: Chart, partial: Grid, whole: Grid) -> Bool {
  every square: Square {
    if chart.has(square) {
      partial.at(square) is none or partial.at(square) == whole.at(square)
    }
  }
}

// Whether this quilt is a solution that the board hasn't ruled out.
pub spec fn allows(board: Board, quilt: Quilt) -> Bool {
  is_solution(board.pair, quilt)
    and board.open.has(quilt.overlap)
    and is_part_of(board.pair.left, board.cloth.left, quilt.cloth.left)
    and is_part_of(board.pair.right, board.cloth.right, quilt.cloth.right)
}

pub proof fn right_work_allows(board: Board, quilt: Quilt) {
  require is_solution(board.pair, quilt), board.open.has(quilt.overlap)
  require every place in board.pair.places() {
    board.cloth.at(place) is none or board.cloth.at(place) == quilt.cloth.at(place)
  }

  claim allows(board, quilt)
}

// A wider test counts at least as many items, and if it counts no more then it's the same test.
pub proof fn wider_count<T: Exact>(items: [T], narrow: fn(T) -> Bool, wide: fn(T) -> Bool) {
  require every item in items {
    if narrow(item) { wide(item) }
  }

  claim items.count(narrow) <= items.count(wide)
  claim if items.count(narrow) == items.count(wide) {
    every item in items { narrow(item) == wide(item) }
  }

  if items.size > 0 { wider_count(items[..items.size - 1], narrow, wide) }
}

// A row isn't yet full of a motif that a solution has on one of its empty squares.
proof fn row_has_room(chart: Chart, partial: Grid, whole: Grid, empty: Square, motif: Motif) {
  require is_part_of(chart, partial, whole), chart.has(empty)
  require partial.at(empty) is none, whole.at(empty) == motif
  claim chart.held(partial, empty.row, motif) < chart.held(whole, empty.row, motif)

  wider_count(
    chart.row(empty.row),
    square => partial.at(square) == motif,
    square => whole.at(square) == motif,
  )
}

pub proof fn counts_add_up(squares: [Square], grid: Grid) {
  claim squares.size
    == squares.count(square => grid.at(square) is none)
      + Motif.all.sum(motif => squares.count(square => grid.at(square) == motif))

  if squares.size > 0 { counts_add_up(squares[..squares.size - 1], grid) }
}

// A row has a gap to spare if a solution fills one with a motif that it doesn't count.
proof fn row_has_spare(chart: Chart, partial: Grid, whole: Grid, empty: Square, motif: Motif) {
  require is_completion(chart, whole), is_part_of(chart, partial, whole), chart.has(empty)
  require partial.at(empty) is none, whole.at(empty) == motif
  claim if chart.owed(partial, empty.row, motif) is none { chart.spare(partial, empty.row) > 0 }

  row = chart.row(empty.row)
  row_has_room(chart, partial, whole, empty, motif)
  counts_add_up(row, partial)
  counts_add_up(row, whole)
  prove every other: Motif {
    (chart.owed(partial, empty.row, other) else 0)
      <= chart.held(whole, empty.row, other) - chart.held(partial, empty.row, other)
  } by {
    wider_count(row, square => partial.at(square) == other, square => whole.at(square) == other)
  }
}

// Filling a row's gaps takes no motif away, and adds no more of one than there were gaps.
pub proof fn count_is_in_reach(row: [Square], partial: Grid, whole: Grid, motif: Motif) {
  require every square in row {
    partial.at(square) is none or partial.at(square) == whole.at(square)
  }

  spec added = row.count(it => whole.at(it) == motif) - row.count(it => partial.at(it) == motif)
  claim 0 <= added <= row.count(it => partial.at(it) is none)

  if row.size > 0 {
    count_is_in_reach(row[..row.size - 1], partial, whole, motif)
  }
}

proof fn solution_has_no_obstacle(board: Board, quilt: Quilt, place: Place, motif: Motif) {
  require allows(board, quilt), board.pair.has(place), quilt.cloth.at(place) == motif
  claim board.obstacle(place, motif) is none

  chart = board.pair.chart(place.side)
  partial = board.cloth.grid(place.side)
  if board.cloth.at(place) is none {
    whole = quilt.cloth.grid(place.side)
    row_has_room(chart, partial, whole, place.square, motif)
    row_has_spare(chart, partial, whole, place.square, motif)
  }
}

// A solution's motifs always fit, whether its overlap is supposed or none is.
pub proof fn solution_fits(board: Board, quilt: Quilt, overlap: Overlap?) {
  require allows(board, quilt), overlap is none or overlap == quilt.overlap
  claim every place: Place, motif: Motif {
    if board.pair.has(place) and quilt.cloth.at(place) == motif {
      board.fits(overlap, place, motif)
    }
  }

  prove every place: Place, motif: Motif {
    if board.pair.has(place) and quilt.cloth.at(place) == motif {
      board.obstacle(place, motif) is none
    }
  } by {
    solution_has_no_obstacle(board, quilt, place, motif)
  }
}

// A count lies between `fewest` and `most`. If it equals `most`, it needs every square that fits.
pub proof fn count_is_bounded(
  board: Board,
  quilt: Quilt,
  overlap: Overlap?,
  side: Side,
  count: Count,
) {
  require allows(board, quilt), overlap is none or overlap == quilt.overlap
  require board.pair.chart(side).counts.has(count)
  claim board.fewest(overlap, side, count) <= count.wanted <= board.most(overlap, side, count)
  claim if board.most(overlap, side, count) == count.wanted {
    every square in board.pair.chart(side).row(count.row) {
      place = Place { side, square }
      if board.fits(overlap, place, count.motif) { quilt.cloth.at(place) == count.motif }
    }
  }

  solution_fits(board, quilt, overlap)
  row = board.pair.chart(side).row(count.row)
  wider_count(
    row,
    square => board.carried(overlap, Place { side, square }) == count.motif,
    square => quilt.cloth.grid(side).at(square) == count.motif,
  )
  wider_count(
    row,
    square => quilt.cloth.grid(side).at(square) == count.motif,
    square => board.fits(overlap, Place { side, square }, count.motif),
  )
}
