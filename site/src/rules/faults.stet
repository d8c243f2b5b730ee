// The rules that a board visibly breaks. None of this looks at the answer, so it gives nothing
// away.
import ./board { Board }
import ./chart { Tally }
import ./grid { Square }
import ./pair { Quilt, Side }
import ./soundness { allows }

// Two squares that touch, in reading order.
pub data Seam { first: Square, second: Square }

pub type Standing = unmet | met | too_many | out_of_room

// Lists the seams where two motifs touch that the family keeps apart.
pub fn bad_seams(board: Board, side: Side) -> List<Seam> {
  // Work that's right so far is never marked.
  claim every quilt: Quilt {
    if allows(board, quilt) { result.is_empty() }
  }

  chart = board.pair.chart(side)
  grid = board.cloth.grid(side)
  var seams = List<Seam>()
  for first in chart.squares() {
    for next in [first.moved(0, 1), first.moved(1, 0)] {
      second = next else continue
      (some(one), some(other)) = (grid.at(first), grid.at(second)) else continue
      if chart.has(second) and chart.keeps_apart(one, other) { seams.push(Seam { first, second }) }
    }
  }

  seams
}

pub fn standing(board: Board, side: Side, tally: Tally) -> Standing {
  chart = board.pair.chart(side)
  grid = board.cloth.grid(side)
  sewn = chart.count(grid, tally.row, tally.motif)
  if sewn > tally.count { return :too_many }
  if sewn == tally.count { return :met }
  if sewn + chart.gaps(grid, tally.row) < tally.count { :out_of_room } else { :unmet }
}
