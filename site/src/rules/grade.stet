// How hard a wedding is, by how much of its map the plain steps leave open.
import ./board { Board }
import ./deduce { apply, plain_steps }
import ./pair { Pair }

pub table Grade | label: Str {
  gentle        | "Gentle"
  middling      | "Middling"
  tricky        | "Tricky"
}

pub fn grade_for(open: Int) -> Grade {
  if open <= 1 { :gentle } else if open <= 3 { :middling } else { :tricky }
}

// Takes plain steps from the given charts until there are none left.
pub fn after_plain_steps(pair: Pair) -> Board {
  var board = Board.start(pair)
  loop {
    steps = plain_steps(board)
    if steps.is_empty() { return board }
    for step in steps { apply(edit board, step) }
  }
}

pub fn grade_of(pair: Pair) -> Grade { grade_for(after_plain_steps(pair).open.size) }
