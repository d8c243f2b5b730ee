// Chooses what to tell a player who's stuck: a mistake if they've made one, or else an easy step.
import ./board { Board }
import ./deduce { Step, follows, is_stuck, is_true_of, next_steps, reason_is_enough }
import ./grid { Motif }
import ./pair { Overlap, Pair, Place }
import ./progress { is_at_rest, knows_answer, knows_as_much }
import ./puzzle { Puzzle }
import ./soundness { allows, right_work_allows }
import ./work { Work }

pub type Hint = wrong_cross(Overlap) | wrong_square(Place) | wrong_chalk(Place, Motif) | step(Step)

pub fn find_hint(puzzle: Puzzle, work: Work) -> Hint? {
  // A hint never misleads.
  claim match result {
    some(:wrong_cross(overlap)) => overlap == puzzle.answer.overlap and work.crossed.has(overlap)
    some(:wrong_square(place)) =>
      work.shown(puzzle.pair, place) is some(motif) and puzzle.answer.cloth.at(place) != motif
    some(:wrong_chalk(place, motif)) => puzzle.answer.cloth.at(place) == motif
    some(:step(step)) => is_true_of(step, puzzle.answer) and follows(work.board(puzzle.pair), step)
    none => true
  }

  // There's a hint until the quilt is joined, whatever the player has done.
  claim (result is none) == work.shows_answer(puzzle)

  // This comes first, since the wrong pins carry wrong motifs that the player never sewed.
  if work.crossed.has(puzzle.answer.overlap) { return :wrong_cross(puzzle.answer.overlap) }

  board = work.board(puzzle.pair)
  for place in puzzle.pair.places() {
    if board.cloth.at(place) is some(motif) and puzzle.answer.cloth.at(place) != motif {
      return :wrong_square(place)
    }
  }

  for place in puzzle.pair.places() {
    if board.cloth.at(place) is none and puzzle.answer.cloth.at(place) is some(motif) {
      if work.is_chalked(puzzle.pair, place, motif) { return :wrong_chalk(place, motif) }
    }
  }

  proof right_work_allows(board, puzzle.answer)
  proof stuck_only_at_the_end(puzzle, work, board)
  :step(try next_steps(board).min_by(step => difficulty(board, step)))
}

proof fn stuck_only_at_the_end(puzzle: Puzzle, work: Work, board: Board) {
  require identical(board, work.board(puzzle.pair)), allows(board, puzzle.answer)
  claim is_stuck(board) == work.shows_answer(puzzle)

  pair = puzzle.pair
  if is_stuck(board) {
    prove board.open.all_distinct(it => it)
    prove is_at_rest(board, puzzle.answer)
    prove every place in pair.places() {
      pair.given().at(place) is none or pair.given().at(place) == board.cloth.at(place)
    }

    prove knows_as_much(board, Board { pair, cloth: pair.given(), open: pair.overlaps })
    prove knows_answer(board, puzzle.answer)
  }

  prove every step: Step {
    if follows(board, step) { not work.shows_answer(puzzle) }
  } by {
    reason_is_enough(board, step, puzzle.answer)
  }
}

// Roughly how much a person has to look at to see a step.
fn difficulty(board: Board, step: Step) -> Int {
  match step {
    :cross_off(_, :clash(_)) => 0
    :sew(place, _, :row_needs(tally)) => 1 + board.blocked(board.pinned(), place.side, tally).size
    :sew(_, _, :nothing_else_fits) => 3
    :cross_off(_, :too_many(_, _)) => 6
    :cross_off(overlap, :nothing_fits(place)) => if board.carried(overlap, place) is none {
      8
    } else {
      5
    }
    :cross_off(_, :too_few(_, _)) => 7
  }
}

pub fn follow(edit work: Work, pair: Pair, hint: Hint) {
  match hint {
    :wrong_cross(overlap) => work.restore(overlap)
    :wrong_square(place) => work.sew(pair, place, none)
    :wrong_chalk(place, motif) => work.rub_out(pair, place, [motif])
    :step(:sew(place, motif, _)) => work.sew(pair, place, motif)
    :step(:cross_off(overlap, _)) => _ = work.cross_off(pair, overlap)
  }
}
