// A slow model that tries every completion and every overlap. It calls none of the rules' code, so
// it would catch a slip in a helper that the code and its claims share.
import ./grade { Grade }
import ./pair { Overlap }
import ./puzzle { Puzzle }
import ./wedding { Wedding }

type Rows = List<List<Motif>>

fn is_banned(chart: Chart, a: Motif, b: Motif) -> Bool {
  chart.bans.has(Ban { one: a, other: b }) or chart.bans.has(Ban { one: b, other: a })
}

fn possible_rows(chart: Chart, row: Int) -> Rows {
  var rows: Rows = [[]]
  for column in 0..chart.width {
    given = chart.given.at(grid.Square { row, column })
    var longer: Rows = []
    for start in rows {
      for motif in Motif.all {
        if given is not none and given != motif { continue }
        if column == 0 or not is_banned(chart, start[column - 1], motif) {
          longer.push(start + [motif])
        }
      }
    }

    rows = longer
  }

  counts = chart.counts.filter(count => count.row == row)
  rows.filter(motifs => counts.all(count => motifs.count(it => it == count.motif) == count.wanted))
}

fn can_stack(chart: Chart, above: [Motif], below: [Motif]) -> Bool {
  for column, motif in above {
    if is_banned(chart, motif, below[column]) { return false }
  }

  true
}

fn completions(chart: Chart) -> List<Rows> {
  var found: List<Rows> = [[]]
  for row in 0..chart.height {
    var taller = List<Rows>()
    for below in possible_rows(chart, row) {
      for above in found {
        if row == 0 or can_stack(chart, above[row - 1], below) { taller.push(above + [below]) }
      }
    }

    found = taller
  }

  found
}

fn agree(left: Rows, right: Rows, overlap: Overlap) -> Bool {
  for row in max(0, overlap.down)..min(left.size, left.size + overlap.down) {
    if left[row][overlap.across..] != right[row - overlap.down][..left.size - overlap.across] {
      return false
    }
  }

  true
}

fn as_grid(rows: Rows) -> Grid {
  Grid.drawn(rows.map(row => row.map(motif => "{Char(motif.letter)}").join("")).join(" "))
}

test "each chart of the album has several completions, and exactly one pair of them overlaps" {
  set_time_limit(120s)
  check_by_brute_force(Wedding(:from_album(each(1..=9))).puzzle)
}

test "an older link of each size has charts with several completions, and one joined quilt" {
  set_time_limit(120s)
  check_by_brute_force(Wedding(:invented(none, each(Bed.all), u32(each(0..8)))).puzzle)
}

test "a link of each grade and size has charts with several completions, and one joined quilt" {
  set_time_limit(120s)
  check_by_brute_force(Wedding(:invented(each(Grade.all), each(Bed.all), u32(each(0..3)))).puzzle)
}

fn check_by_brute_force(puzzle: Puzzle) {
  (lefts, rights) = (completions(puzzle.pair.left), completions(puzzle.pair.right))
  expect lefts.size >= 2 and rights.size >= 2
  expect lefts.any(it => as_grid(it) == puzzle.rival.left)
    and rights.any(it => as_grid(it) == puzzle.rival.right)

  var joined = List<(Overlap, Grid, Grid)>()
  for overlap in puzzle.pair.overlaps {
    for left in lefts {
      for right in rights {
        if agree(left, right, overlap) { joined.push((overlap, as_grid(left), as_grid(right))) }
      }
    }
  }

  expect joined == [(puzzle.answer.overlap, puzzle.answer.cloth.left, puzzle.answer.cloth.right)]
}
