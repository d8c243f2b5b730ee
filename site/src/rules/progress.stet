// Lemmas that show why the order of a player's steps doesn't matter. Right work only ever rules
// more out, so a step that the solver took stays open to a player who knows more. None of this is
// compiled.
import ./board { Board }
import ./chart { Chart }
import ./deduce {
  Flaw, Reason, Step, follows, has_flaw, has_no_plain_step, is_stuck, reason_is_enough,
}
import ./grid { Grid, Index, Motif }
import ./pair { Overlap, Place, Quilt }
import ./soundness {
  allows, count_is_in_reach, counts_add_up, is_part_of, solution_fits, count_is_bounded,
  wider_count,
}

// Whether everything that's sewn or crossed off on `earlier` is on `later` too.
pub spec fn knows_as_much(later: Board, earlier: Board) -> Bool {
  identical(later.pair, earlier.pair)
    and is_part_of(later.pair.left, earlier.cloth.left, later.cloth.left)
    and is_part_of(later.pair.right, earlier.cloth.right, later.cloth.right)
    and every overlap in later.open { earlier.open.has(overlap) }
}

// Whether the board has no mistake, and no step left to take.
pub spec fn is_at_rest(board: Board, answer: Quilt) -> Bool {
  opaque
  allows(board, answer) and board.open.all_distinct(it => it) and is_stuck(board)
}

// Whether the board has no mistake, and no plain step left to take.
pub spec fn is_at_plain_rest(board: Board, answer: Quilt) -> Bool {
  opaque
  allows(board, answer) and board.open.all_distinct(it => it) and has_no_plain_step(board)
}

pub spec fn has_taken(board: Board, step: Step) -> Bool {
  match step {
    :sew(place, motif, _) => board.cloth.at(place) == motif
    :cross_off(overlap, _) => not board.open.has(overlap)
  }
}

proof fn row_only_fills(chart: Chart, earlier: Grid, later: Grid, row: Index) {
  require is_part_of(chart, earlier, later)
  claim every motif: Motif {
    chart.held(earlier, row, motif) <= chart.held(later, row, motif)
  }

  claim chart.spare(later, row) <= chart.spare(earlier, row)

  prove every motif: Motif {
    chart.held(earlier, row, motif) <= chart.held(later, row, motif)
  } by {
    count_is_in_reach(chart.row(row), earlier, later, motif)
  }

  counts_add_up(chart.row(row), earlier)
  counts_add_up(chart.row(row), later)
  prove every motif: Motif {
    (chart.owed(earlier, row, motif) else 0) + chart.held(earlier, row, motif)
      <= (chart.owed(later, row, motif) else 0) + chart.held(later, row, motif)
  }
}

proof fn obstacle_stays(earlier: Board, later: Board, answer: Quilt, place: Place, motif: Motif) {
  require allows(later, answer), knows_as_much(later, earlier)
  require later.pair.has(place), earlier.obstacle(place, motif) is not none
  claim later.obstacle(place, motif) is not none

  if later.cloth.at(place) is none {
    row_only_fills(
      later.pair.chart(place.side),
      earlier.cloth.grid(place.side),
      later.cloth.grid(place.side),
      place.square.row,
    )
  } else {
    solution_fits(earlier, answer, none)
  }
}

// The later board may have been pinned since, so each is given the overlap that it supposes.
proof fn less_fits(earlier: Board, later: Board, answer: Quilt, before: Overlap?, now: Overlap?) {
  require allows(later, answer), knows_as_much(later, earlier), before is none or before == now
  claim every place: Place, motif: Motif {
    if later.pair.has(place) and later.fits(now, place, motif) {
      earlier.fits(before, place, motif)
    }
  }

  prove every place: Place, motif: Motif {
    if later.pair.has(place) and earlier.obstacle(place, motif) is not none {
      later.obstacle(place, motif) is not none
    }
  } by {
    obstacle_stays(earlier, later, answer, place, motif)
  }
}

// An overfilled row may turn into a clash, as squares are sewn that the overlap would have filled.
proof fn flaw_stays(earlier: Board, later: Board, answer: Quilt, overlap: Overlap, flaw: Flaw) {
  require allows(later, answer), knows_as_much(later, earlier), has_flaw(earlier, overlap, flaw)
  require every place: Place { not has_flaw(later, overlap, :clash(place)) }
  claim has_flaw(later, overlap, flaw)

  match flaw {
    :clash(_) => {}
    :nothing_fits(_) => less_fits(earlier, later, answer, overlap, overlap)
    :too_many(side, count) => {
      row = later.pair.chart(side).row(count.row)
      wider_count(
        row,
        square => earlier.carried(overlap, Place { side, square }) == count.motif,
        square => later.carried(overlap, Place { side, square }) == count.motif,
      )
    }
    :too_few(side, count) => {
      // A starved row stays starved, since its motif fits no more squares than it did.
      less_fits(earlier, later, answer, overlap, overlap)
      wider_count(
        later.pair.chart(side).row(count.row),
        square => later.fits(overlap, Place { side, square }, count.motif),
        square => earlier.fits(overlap, Place { side, square }, count.motif),
      )
    }
  }
}

proof fn sewing_stays(
  earlier: Board,
  later: Board,
  answer: Quilt,
  place: Place,
  motif: Motif,
  reason: Reason,
) {
  require allows(later, answer), knows_as_much(later, earlier)
  require earlier.pinned() is none or earlier.pinned() == later.pinned()
  require follows(earlier, :sew(place, motif, reason)), answer.cloth.at(place) == motif
  require later.cloth.at(place) is none
  claim follows(later, :sew(place, motif, reason))

  solution_fits(later, answer, later.pinned())
  less_fits(earlier, later, answer, earlier.pinned(), later.pinned())
  if reason is :row_needs(count) {
    side = place.side
    count_is_bounded(later, answer, later.pinned(), side, count)
    wider_count(
      later.pair.chart(side).row(count.row),
      square => later.fits(later.pinned(), Place { side, square }, count.motif),
      square => earlier.fits(earlier.pinned(), Place { side, square }, count.motif),
    )
  }
}

// The plain steps can't run out without a plain one that followed from less than the board knows.
pub proof fn plain_step_was_taken(earlier: Board, later: Board, answer: Quilt, step: Step) {
  require is_at_plain_rest(later, answer), knows_as_much(later, earlier)
  require follows(earlier, step), step.is_plain()
  claim has_taken(later, step)

  match step {
    :sew(place, motif, reason) => {
      reason_is_enough(earlier, step, answer)
      if later.cloth.at(place) is none {
        sewing_stays(earlier, later, answer, place, motif, reason)
      }
    }
    :cross_off(overlap, flaw) => if later.open.has(overlap) {
      flaw_stays(earlier, later, answer, overlap, flaw)
    }
  }
}

// Nor can a board come to rest without a step of any kind that followed from less.
pub proof fn step_was_taken(earlier: Board, later: Board, answer: Quilt, step: Step) {
  require is_at_rest(later, answer), knows_as_much(later, earlier), follows(earlier, step)
  claim has_taken(later, step)

  // No open overlap has a flaw of any kind, so the plain steps have run out too.
  prove every overlap: Overlap, flaw: Flaw {
    if later.open.has(overlap) { not has_flaw(later, overlap, flaw) }
  } by {
    prove not follows(later, :cross_off(overlap, flaw))
  }

  match step {
    :sew(_, _, _) => plain_step_was_taken(earlier, later, answer, step)
    :cross_off(overlap, flaw) => if later.open.has(overlap) {
      flaw_stays(earlier, later, answer, overlap, flaw)
    }
  }
}

pub spec fn knows_answer(board: Board, answer: Quilt) -> Bool {
  board.pinned() == answer.overlap and every place: Place {
    if board.pair.has(place) { board.cloth.at(place) == answer.cloth.at(place) }
  }
}

pub proof fn solved_stays(solved: Board, later: Board, answer: Quilt) {
  require solved.pinned() == answer.overlap, identical(solved.cloth, answer.cloth)
  require is_at_rest(later, answer), knows_as_much(later, solved)
  claim knows_answer(later, answer)
}
