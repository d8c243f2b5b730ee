// How hard a wedding is, by how much of its map the plain steps leave open.
import ./board { Board, start_of }
import ./deduce { Step, apply, has_no_plain_step, is_true_of, plain_steps, reason_is_enough }
import ./pair { Pair, Quilt, is_solution }
import ./progress { has_taken, is_at_plain_rest, knows_as_much, plain_step_was_taken }
import ./soundness { allows }

pub table Grade | label: Str {
  gentle        | "Gentle"
  middling      | "Middling"
  tricky        | "Tricky"
}

pub spec fn Grade.leaves(self, open: Int) -> Bool {
  match self {
    :gentle => open == 1
    :middling => open == 2 or open == 3
    :tricky => open >= 4
  }
}

// Whether the plain steps have run out on `end`, and on no right board that knows less.
pub spec fn is_plain_end(pair: Pair, answer: Quilt, end: Board) -> Bool {
  is_at_plain_rest(end, answer) and knows_as_much(end, start_of(pair)) and every later: Board {
    if is_at_plain_rest(later, answer) and knows_as_much(later, start_of(pair)) {
      knows_as_much(later, end)
    }
  }
}

pub spec fn has_grade(pair: Pair, answer: Quilt, grade: Grade) -> Bool {
  opaque
  any end: Board {
    is_plain_end(pair, answer, end) and grade.leaves(end.open.size)
  }
}

// Takes plain steps from the given charts until there are none left.
pub fn after_plain_steps(pair: Pair) -> Board {
  claim identical(result.pair, pair) and has_no_plain_step(result)
  claim if pair.overlaps.all_distinct(it => it) { result.open.all_distinct(it => it) }
  claim every answer: Quilt {
    if allows(start_of(pair), answer) {
      allows(result, answer) and knows_as_much(result, start_of(pair))
    }
  }

  claim every later: Board, answer: Quilt {
    if is_at_plain_rest(later, answer) and knows_as_much(later, start_of(pair)) {
      knows_as_much(later, result)
    }
  }

  var board = Board.start(pair)
  loop {
    steps = plain_steps(board)
    if steps.is_empty() { return board }
    prove every later: Board, answer: Quilt, step: Step {
      if is_at_plain_rest(later, answer) and knows_as_much(later, board) and steps.has(step) {
        has_taken(later, step)
      }
    } by {
      plain_step_was_taken(board, later, answer, step)
    }

    prove every quilt: Quilt, step: Step {
      if allows(board, quilt) and steps.has(step) { is_true_of(step, quilt) }
    } by {
      reason_is_enough(board, step, quilt)
    }

    for step in steps { apply(edit board, step) }
  }
}

pub fn grade_of(pair: Pair) -> Grade {
  claim every answer: Quilt {
    if is_solution(pair, answer) and pair.overlaps.all_distinct(it => it) {
      has_grade(pair, answer, result)
    }
  }

  end = after_plain_steps(pair)
  if end.open.size <= 1 { :gentle } else if end.open.size <= 3 { :middling } else { :tricky }
}
