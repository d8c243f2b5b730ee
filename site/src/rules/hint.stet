// Chooses what to tell a player who's stuck: a mistake if they've made one, or else an easy step.
// A plain step always comes before any other.
import ./any_order { gentle_rests_at_the_end }
import ./board { Board }
import ./deduce {
  Step, follows, has_no_plain_step, is_stuck, is_true_of, next_steps, reason_is_enough,
}
import ./grid { Motif }
import ./pair { Overlap, Pair, Place }
import ./progress { is_at_rest, knows_answer }
import ./puzzle { Puzzle, is_right_work }
import ./soundness { allows, right_work_allows, wider_count }
import ./work { Work }

pub type Hint = wrong_cross(Overlap) | wrong_square(Place) | wrong_chalk(Place, Motif) | step(Step)

// Whether what a hint calls a mistake is one, or the step that it offers is right, for its reason.
spec fn is_apt(puzzle: Puzzle, work: Work, hint: Hint) -> Bool {
  (pair, answer) = (puzzle.pair, puzzle.answer)

  // Until the right overlap is open, a wrong square may be one that the player can't unpick.
  if work.crossed.has(answer.overlap) { return hint == :wrong_cross(answer.overlap) }
  match hint {
    :wrong_cross(_) => false
    :wrong_square(place) =>
      pair.has(place) and work.shown(pair, place) is some(motif) and answer.cloth.at(place) != motif
    :wrong_chalk(place, motif) => pair.has(place)
      and work.shown(pair, place) is none
      and work.is_chalked(pair, place, motif)
      and answer.cloth.at(place) == motif
    :step(step) => is_true_of(step, answer) and follows(work.board(pair), step)
  }
}

pub fn find_hint(puzzle: Puzzle, work: Work) -> Hint? {
  // A hint never misleads.
  claim if result is some(hint) { is_apt(puzzle, work, hint) }

  // It offers a step only if there's no mistake to point out.
  claim if result is some(:step(_)) {
    every hint: Hint { hint is :step(_) or not is_apt(puzzle, work, hint) }
  }

  // It offers a plain step whenever there is one, and a Gentle wedding never needs any other.
  claim if result is some(:step(:cross_off(_, flaw))) and flaw is not :clash(_) {
    has_no_plain_step(work.board(puzzle.pair)) and puzzle.grade != :gentle
  }

  // There's a hint until the quilt is joined, whatever the player has done.
  claim (result is none) == work.shows_answer(puzzle)

  // This comes first, since the wrong pins carry wrong motifs that the player never sewed.
  if work.crossed.has(puzzle.answer.overlap) { return :wrong_cross(puzzle.answer.overlap) }

  board = work.board(puzzle.pair)
  for place in puzzle.pair.places() {
    if board.cloth.at(place) is some(motif) and puzzle.answer.cloth.at(place) != motif {
      return :wrong_square(place)
    }
  }

  for place in puzzle.pair.places() {
    if board.cloth.at(place) is none and puzzle.answer.cloth.at(place) is some(motif) {
      if work.is_chalked(puzzle.pair, place, motif) { return :wrong_chalk(place, motif) }
    }
  }

  proof right_work_allows(board, puzzle.answer)
  proof work_keeps_the_start(puzzle, work, board)
  proof stuck_only_at_the_end(puzzle, work, board)
  proof gentle_rests_at_the_end(puzzle, board)
  :step(try next_steps(board).min_by(step => (not step.is_plain(), difficulty(board, step))))
}

proof fn work_keeps_the_start(puzzle: Puzzle, work: Work, board: Board) {
  require identical(board, work.board(puzzle.pair)), allows(board, puzzle.answer)
  claim is_right_work(puzzle, board)

  pair = puzzle.pair
  prove board.open.all_distinct(it => it)
  prove every place in pair.places() {
    pair.given().at(place) is none or pair.given().at(place) == board.cloth.at(place)
  }
}

// This is why there's a hint until the quilt is joined, and none afterward.
proof fn stuck_only_at_the_end(puzzle: Puzzle, work: Work, board: Board) {
  require identical(board, work.board(puzzle.pair)), is_right_work(puzzle, board)
  claim is_stuck(board) == work.shows_answer(puzzle)

  // Nobody has to guess, so right work that has no step left knows the answer.
  if is_stuck(board) {
    prove is_at_rest(board, puzzle.answer)
    prove knows_answer(board, puzzle.answer)
  }

  prove every step: Step {
    if follows(board, step) { not work.shows_answer(puzzle) }
  } by {
    reason_is_enough(board, step, puzzle.answer)
  }
}

// Roughly how much a person has to look at to see a step. The hint is the step that weighs least,
// or the first of those in `next_steps`. Plain steps come first whatever they weigh, so a weight is
// only ever compared with others in its own half below.
fn difficulty(board: Board, step: Step) -> Int {
  match step {
    // A clash is seen at a glance. Sewing weighs about as much as the reasons that its hint gives:
    // the row's count and each gap that the motif doesn't fit, or else the three other motifs.
    :cross_off(_, :clash(_)) => 0
    :sew(place, _, :row_needs(count)) => 1 + board.blocked(board.pinned(), place.side, count).size
    :sew(_, _, :nothing_else_fits) => 3

    // The rest suppose an overlap, and go by how much has to be imagined: one motif carried across,
    // a row's motifs added up, one motif tried in each gap of a row, or all four on both charts.
    :cross_off(overlap, :nothing_fits(place)) if board.carried(overlap, place) is not none => 5
    :cross_off(_, :too_many(_, _)) => 6
    :cross_off(_, :too_few(_, _)) => 7
    :cross_off(_, :nothing_fits(_)) => 8
  }
}

// Whether the player sewed this square wrongly, whatever the pins now show.
spec fn is_missewn(puzzle: Puzzle, work: Work, place: Place) -> Bool {
  work.sewn.at(place) is some(motif) and puzzle.answer.cloth.at(place) != motif
}

// What a hint might have to take back. Hints add no chalk, so all of it can be counted.
spec fn left_to_undo(puzzle: Puzzle, work: Work) -> Int {
  claim result >= 0

  puzzle.pair.places().count(place => is_missewn(puzzle, work, place))
    + Int(work.crossed.has(puzzle.answer.overlap))
    + work.chalk.size
}

spec fn left_to_do(puzzle: Puzzle, work: Work) -> Int {
  claim result >= 0

  puzzle.pair.places().count(place => work.sewn.at(place) is none)
    + puzzle.pair.overlaps.count(overlap => not work.crossed.has(overlap))
}

spec fn is_nearer(puzzle: Puzzle, after: Work, before: Work) -> Bool {
  left_to_undo(puzzle, after) < left_to_undo(puzzle, before)
    or (left_to_undo(puzzle, after) == left_to_undo(puzzle, before)
      and left_to_do(puzzle, after) < left_to_do(puzzle, before))
}

// Whether the square's motif has been taken out, and nothing else has happened.
spec fn is_unpicked(pair: Pair, place: Place, after: Work, before: Work) -> Bool {
  motif = before.shown(pair, place)
  twin = before.twin(pair, place)

  // The square is empty, unless its pinned twin already had another motif, which now shows on both.
  beneath: Motif? = if twin is some(other) and before.shown(pair, other) != motif {
    before.shown(pair, other)
  } else {
    none
  }

  // Nothing new is sewn anywhere, and only that motif goes, from the square or its twin.
  only_loses_motif = every other: Place {
    after.sewn.at(other) == before.sewn.at(other)
      or (after.sewn.at(other) is none
        and before.sewn.at(other) == motif
        and (other == place or twin == other))
  }

  after.shown(pair, place) == beneath
    and only_loses_motif
    and identical(after, Work { ..before, sewn: after.sewn })
}

pub fn follow(edit work: Work, puzzle: Puzzle, hint: Hint) {
  // Work can't get nearer forever, so hints never go round in a circle.
  claim if is_apt(puzzle, old work, hint) { is_nearer(puzzle, work, old work) } by {
    places = puzzle.pair.places()

    // A step that sews fills a square that was empty, and leaves every other as it was.
    if hint is :step(:sew(place, motif, _)) {
      prove places.has(place) and (old work).sewn.at(place) is none and work.sewn.at(place) == motif
      prove every other: Place {
        other == place or work.sewn.at(other) == (old work).sewn.at(other)
      }
    }

    wider_count(places, it => is_missewn(puzzle, work, it), it => is_missewn(puzzle, old work, it))
    if hint is :step(_) {
      wider_count(places, it => work.sewn.at(it) is none, it => (old work).sewn.at(it) is none)
      wider_count(
        puzzle.pair.overlaps,
        it => not work.crossed.has(it),
        it => not (old work).crossed.has(it),
      )
    }
  }

  // It never takes out a square that the player sewed rightly.
  claim every place: Place {
    if is_apt(puzzle, old work, hint)
        and (old work).sewn.at(place) is some(motif)
        and puzzle.answer.cloth.at(place) == motif {
      work.sewn.at(place) == motif
    }
  }

  // Nor does it reopen a wrong overlap, or rub out chalk that's right.
  claim every overlap in (old work).crossed {
    if is_apt(puzzle, old work, hint) and overlap != puzzle.answer.overlap {
      work.crossed.has(overlap)
    }
  }

  claim every mark in (old work).chalk {
    if is_apt(puzzle, old work, hint) and puzzle.answer.cloth.at(mark.place) != mark.motif {
      work.chalk.has(mark)
    }
  }

  // It does what the hint offered.
  claim if is_apt(puzzle, old work, hint) {
    match hint {
      :step(:sew(place, motif, _)) => work.shown(puzzle.pair, place) == motif
      :step(:cross_off(overlap, _)) => work.crossed.has(overlap)
      :wrong_square(place) => is_unpicked(puzzle.pair, place, work, old work)
      :wrong_cross(_) | :wrong_chalk(_, _) => not is_apt(puzzle, work, hint)
    }
  }

  pair = puzzle.pair
  match hint {
    :wrong_cross(overlap) => work.reopen(overlap)
    :wrong_square(place) => work.sew(pair, place, none)
    :wrong_chalk(place, motif) => work.rub_out(pair, place, [motif])
    :step(:sew(place, motif, _)) => work.sew(pair, place, motif)
    :step(:cross_off(overlap, _)) => _ = work.cross_off(pair, overlap)
  }
}

// The page doesn't call this. It has the prover put the claims above together: from any work at
// all, following hints comes to an end, and the quilt is then joined.
pub fn hints_finish(puzzle: Puzzle, start: Work) -> Bool {
  claim result
  claim terminates
  claim never panics

  var work = copy start
  while find_hint(puzzle, work) is some(hint) {
    decreases (left_to_undo(puzzle, work), left_to_do(puzzle, work))

    follow(edit work, puzzle, hint)
  }

  work.is_finished(puzzle)
}
