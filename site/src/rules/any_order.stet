// Lemmas that show that a puzzle's grade is true, in whatever order a player takes the plain steps.
// None of this is compiled.
import ./board { Board, start_of }
import ./deduce { Step, apply, follows, has_no_plain_step, is_stuck, reason_is_enough }
import ./grade { is_plain_end }
import ./pair { Overlap }
import ./progress {
  is_at_plain_rest, is_at_rest, knows_answer, knows_as_much, plain_step_was_taken,
}
import ./puzzle { Puzzle, is_right_work }

// The board after these steps, or none if one of them isn't a plain step when its turn comes.
spec fn after_taking(board: Board, steps: [Step]) -> Board? {
  step = steps.first() else return board
  if not (step.is_plain() and follows(board, step)) { return none }
  after_taking(with_step(board, step), steps[1..])
}

spec fn with_step(board: Board, step: Step) -> Board {
  var next = board
  apply(edit next, step)
  next
}

// Plain steps, taken in any order, leave as many overlaps as the grade says, and join a Gentle
// quilt.
pub proof fn grade_is_true(puzzle: Puzzle, steps: [Step]) {
  claim if after_taking(start_of(puzzle.pair), steps) is some(board) and has_no_plain_step(board) {
    puzzle.grade.leaves(board.open.size)
      and (puzzle.grade != :gentle or knows_answer(board, puzzle.answer))
  }

  (pair, answer) = (puzzle.pair, puzzle.answer)
  if after_taking(start_of(pair), steps) is some(board) and has_no_plain_step(board) {
    prove every end: Board {
      if is_plain_end(pair, answer, end) {
        board.open.size == end.open.size and is_right_work(puzzle, board)
      }
    } by {
      never_passes(puzzle, start_of(pair), end, steps)
      prove is_at_plain_rest(board, answer)
      no_more_open(board.open, end.open)
      no_more_open(end.open, board.open)
    }

    gentle_rests_at_the_end(puzzle, board)
  }
}

// Plain steps make no mistake, and get no further than a board where they have run out.
proof fn never_passes(puzzle: Puzzle, board: Board, end: Board, steps: [Step]) {
  require is_right_work(puzzle, board),
    is_at_plain_rest(end, puzzle.answer),
    knows_as_much(end, board)
  claim if after_taking(board, steps) is some(later) {
    is_right_work(puzzle, later) and knows_as_much(end, later)
  }

  if steps.first() is some(step) and step.is_plain() and follows(board, step) {
    reason_is_enough(board, step, puzzle.answer)
    plain_step_was_taken(board, end, puzzle.answer, step)
    never_passes(puzzle, with_step(board, step), end, steps[1..])
  }
}

// Whatever right work was done on a Gentle quilt, it has a plain step until it's joined.
pub proof fn gentle_rests_at_the_end(puzzle: Puzzle, board: Board) {
  require is_right_work(puzzle, board)
  claim if puzzle.grade == :gentle and has_no_plain_step(board) {
    is_stuck(board) and knows_answer(board, puzzle.answer)
  }

  if puzzle.grade == :gentle and has_no_plain_step(board) {
    // Only the right overlap is left, so there's nothing to cross off for any reason.
    prove is_at_plain_rest(board, puzzle.answer)
    prove every overlap in board.open { overlap == puzzle.answer.overlap }
    prove every step: Step { not follows(board, step) } by {
      if follows(board, step) { reason_is_enough(board, step, puzzle.answer) }
    }

    // With no step of any kind left, the board knows the answer, since nobody has to guess.
    prove is_at_rest(board, puzzle.answer)
  }
}

proof fn no_more_open(few: [Overlap], many: [Overlap]) {
  require few.all_distinct(it => it), every overlap in few { many.has(overlap) }
  claim few.size <= many.size

  if few.first() is some(first) and many.find(first) is some(at) {
    no_more_open(few[1..], many.without(at))
  }
}
