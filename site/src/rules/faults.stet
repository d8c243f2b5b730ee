// The rules that a board visibly breaks. None of this looks at the answer, so it gives nothing
// away.
import ./board { Board }
import ./chart { Count, is_completion }
import ./grid { Index, Square }
import ./pair { Quilt, Side }
import ./soundness { allows, count_is_in_reach }

// Two squares that touch, in reading order.
pub data Seam { first: Square, second: Square }

pub type Standing = unmet | met | too_many | out_of_room

// A ban or a count that's broken, on one chart.
pub type Fault = bad_seam(Side, Seam) | too_many(Side, Count) | out_of_room(Side, Count)

spec fn breaks_ban(board: Board, side: Side, a: Square, b: Square) -> Bool {
  chart = board.pair.chart(side)
  grid = board.cloth.grid(side)
  chart.has(a)
    and chart.has(b)
    and a.touches(b)
    and grid.at(a) is some(one)
    and grid.at(b) is some(other)
    and chart.keeps_apart(one, other)
}

// Lists the seams where two motifs touch that the family keeps apart.
pub fn bad_seams(board: Board, side: Side) -> List<Seam> {
  // Every broken ban is marked, and nothing else is.
  claim every a: Square, b: Square {
    if breaks_ban(board, side, a, b) {
      result.has(Seam { first: a, second: b }) or result.has(Seam { first: b, second: a })
    }
  }

  claim every seam in result { breaks_ban(board, side, seam.first, seam.second) }

  // Work that's right so far is never marked.
  claim every quilt: Quilt {
    if allows(board, quilt) { result.is_empty() }
  }

  chart = board.pair.chart(side)
  grid = board.cloth.grid(side)
  var seams = List<Seam>()
  squares = chart.squares()
  for done, first in squares {
    invariant every a in squares[..done] {
      every b: Square {
        if breaks_ban(board, side, a, b) and a.row <= b.row and a.column <= b.column {
          seams.has(Seam { first: a, second: b })
        }
      }
    }

    for next in [first.moved(0, 1), first.moved(1, 0)] {
      second = next else continue
      (some(one), some(other)) = (grid.at(first), grid.at(second)) else continue
      if chart.has(second) and chart.keeps_apart(one, other) { seams.push(Seam { first, second }) }
    }
  }

  seams
}

pub fn standing(board: Board, side: Side, count: Count) -> Standing {
  spec row = board.pair.chart(side).row(count.row)
  spec held = row.count(square => board.cloth.grid(side).at(square) == count.motif)
  spec empty = row.count(square => board.cloth.grid(side).at(square) is none)
  claim match result {
    :too_many => held > count.wanted
    :met => held == count.wanted
    :unmet => held < count.wanted <= held + empty
    :out_of_room => held + empty < count.wanted
  }

  // Work that's right so far never has a count marked as broken.
  claim every quilt: Quilt {
    if allows(board, quilt) and board.pair.chart(side).counts.has(count) { result is :met | :unmet }
  } by {
    count_is_in_reach(row, board.cloth.grid(side), quilt.cloth.grid(side), count.motif)
  }

  chart = board.pair.chart(side)
  grid = board.cloth.grid(side)
  sewn = chart.held(grid, count.row, count.motif)
  if sewn > count.wanted { return :too_many }
  if sewn == count.wanted { return :met }
  if sewn + chart.gaps(grid, count.row) < count.wanted { :out_of_room } else { :unmet }
}

// Whether a ban or a count is marked as broken, on either chart.
pub spec fn shows_fault(board: Board) -> Bool {
  any side: Side {
    (any a: Square, b: Square { breaks_ban(board, side, a, b) })
      or any count in board.pair.chart(side).counts {
        standing(board, side, count) is :too_many | :out_of_room
      }
  }
}

// The fault that the advice names, and that disables "Cross off clashes". The left chart's comes
// before the right's, and on each chart a ban comes before a count.
pub fn first_fault(board: Board) -> Fault? {
  claim (result is not none) == shows_fault(board)

  // The fault that it gives is really there.
  claim match result {
    some(:bad_seam(side, seam)) => breaks_ban(board, side, seam.first, seam.second)
    some(:too_many(side, count)) =>
      board.pair.chart(side).counts.has(count) and standing(board, side, count) == :too_many
    some(:out_of_room(side, count)) =>
      board.pair.chart(side).counts.has(count) and standing(board, side, count) == :out_of_room
    none => true
  }

  // Work that's right so far has none.
  claim every quilt: Quilt {
    if allows(board, quilt) { result is none }
  }

  for side in Side.all {
    if bad_seams(board, side).first() is some(seam) { return :bad_seam(side, seam) }
    for count in board.pair.chart(side).counts {
      match standing(board, side, count) {
        :too_many => return :too_many(side, count)
        :out_of_room => return :out_of_room(side, count)
        :met | :unmet => continue
      }
    }
  }

  none
}

// A player who has filled a chart wrongly always sees a mark on it.
pub proof fn wrong_chart_is_marked(board: Board, side: Side) {
  require every square: Square {
    if board.pair.chart(side).has(square) {
      board.cloth.grid(side).at(square) is some(motif)
        and (board.pair.chart(side).given.at(square) else motif) == motif
    }
  }

  claim is_completion(board.pair.chart(side), board.cloth.grid(side))
    or not bad_seams(board, side).is_empty()
    or any count in board.pair.chart(side).counts {
      standing(board, side, count) is :too_many | :out_of_room
    }

  chart = board.pair.chart(side)
  grid = board.cloth.grid(side)
  prove every row: Index { chart.gaps(grid, row) == 0 } by {
    prove every square in chart.row(row) { grid.at(square) is not none }
  }
}
