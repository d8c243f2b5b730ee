// A pair of charts that's fit to be played. `verify` is the only way to make one, so the page can
// only show puzzles that keep the claims below.
import ./board { Board, start_of }
import ./chart { Chart, is_completion }
import ./deduce { deduce }
import ./grade { Grade, grade_of, has_grade }
import ./grid { Grid, Index, Motif, Square }
import ./pair { Cloth, Pair, Place, Quilt, Side, is_solution }
import ./progress { is_at_rest, knows_answer, knows_as_much, solved_stays }
import ./soundness { allows }

// `rival` has another completion of each chart, which would do if that chart stood alone.
pub type Puzzle {
  pub readonly pair: Pair,
  pub readonly answer: Quilt,
  pub readonly rival: Cloth,
  pub readonly grade: Grade,
}
  // Together, the charts have exactly one solution, and it shares a patch.
  claim is_solution(@pair, @answer)
  claim every quilt: Quilt {
    if is_solution(@pair, quilt) { is_same_quilt(@pair, quilt, @answer) }
  }
  claim any place: Place { @pair.twin(@answer.overlap, place) is not none }
  // The map has no overlap twice, and nobody has to guess.
  claim @pair.overlaps.all_distinct(it => it)
  claim needs_no_guess(@pair, @answer)
  // The grade is true. `grade_is_true` in any_order.stet draws out what that means for a player.
  claim has_grade(@pair, @answer, @grade)
  // Alone, each chart has at least two completions.
  claim is_completion(@pair.left, @rival.left) and is_completion(@pair.right, @rival.right)
  claim not is_same_grid(@pair.left, @rival.left, @answer.cloth.left)
  claim not is_same_grid(@pair.right, @rival.right, @answer.cloth.right)

// Whether a player could have come to this board from the given charts, with no mistake.
pub spec fn is_right_work(puzzle: Puzzle, board: Board) -> Bool {
  allows(board, puzzle.answer)
    and board.open.all_distinct(it => it)
    and knows_as_much(board, start_of(puzzle.pair))
}

// However right work was done, it has a next step until it knows the whole answer.
pub spec fn needs_no_guess(pair: Pair, answer: Quilt) -> Bool {
  every board: Board {
    if is_at_rest(board, answer) and knows_as_much(board, start_of(pair)) {
      knows_answer(board, answer)
    }
  }
}

spec fn is_same_grid(chart: Chart, a: Grid, b: Grid) -> Bool {
  every square: Square {
    if chart.has(square) { a.at(square) == b.at(square) }
  }
}

pub spec fn is_same_quilt(pair: Pair, a: Quilt, b: Quilt) -> Bool {
  a.overlap == b.overlap
    and is_same_grid(pair.left, a.cloth.left, b.cloth.left)
    and is_same_grid(pair.right, a.cloth.right, b.cloth.right)
}

// What a grid holds beyond its chart's edge makes no difference.
pub proof fn same_quilt_solves(pair: Pair, quilt: Quilt, answer: Quilt) {
  require is_solution(pair, answer)

  spec is_same = quilt.overlap == answer.overlap
    and every place in pair.places() { quilt.cloth.at(place) == answer.cloth.at(place) }
  claim if is_same { is_solution(pair, quilt) }

  if is_same {
    same_grid_completes(pair.left, quilt.cloth.left, answer.cloth.left)
    same_grid_completes(pair.right, quilt.cloth.right, answer.cloth.right)
  }
}

proof fn same_grid_completes(chart: Chart, grid: Grid, known: Grid) {
  require is_completion(chart, known), is_same_grid(chart, grid, known)
  claim is_completion(chart, grid)

  prove every row: Index, motif: Motif {
    chart.held(grid, row, motif) == chart.held(known, row, motif)
  } by {
    count_same(chart.row(row), it => grid.at(it) == motif, it => known.at(it) == motif)
  }
}

// Returns the joined quilt, if deduction alone settles the overlap and every square.
pub fn solve(pair: Pair) -> Quilt? {
  claim if result is some(answer) {
    is_solution(pair, answer) and every quilt: Quilt {
      if is_solution(pair, quilt) { is_same_quilt(pair, quilt, answer) }
    }
  }

  claim if result is some(answer) { needs_no_guess(pair, answer) }

  var board = Board.start(pair)

  // The board starts with every solution possible, and deduction loses none. So if it ends up full,
  // there was only one.
  prove every quilt: Quilt {
    if is_solution(pair, quilt) { allows(board, quilt) }
  }

  deduce(edit board)
  answer = Quilt { cloth: board.cloth, overlap: try board.pinned() }
  if not pair.is_solved_by(answer) { return none }

  // A player who has run out of steps knows all that this board does, which is everything.
  prove every later: Board {
    if is_at_rest(later, answer) and knows_as_much(later, board) { knows_answer(later, answer) }
  } by {
    solved_stays(board, later, answer)
  }

  answer
}

pub fn verify(pair: Pair) -> Puzzle? {
  claim if result is some(puzzle) { puzzle.pair == pair }

  for i, overlap in pair.overlaps {
    if pair.overlaps[..i].has(overlap) { return none }
  }

  answer = try solve(pair)
  if not pair.places().any(place => pair.twin(answer.overlap, place) is not none) { return none }
  left = try other_completion(pair, :left, answer.cloth.left)
  right = try other_completion(pair, :right, answer.cloth.right)
  Puzzle { pair, answer, rival: Cloth { left, right }, grade: grade_of(pair) }
}

// Completes one chart by its own family's rules, in some way other than `known`.
fn other_completion(pair: Pair, side: Side, known: Grid) -> Grid? {
  var board = Board.start(pair)
  gaps = pair.places().filter(place => place.side == side and board.cloth.at(place) is none)
  search(edit board, side, gaps, known)
}

fn search(edit board: Board, side: Side, gaps: [Place], known: Grid) -> Grid? {
  claim identical(board.pair, old board.pair)
  claim if result is some(grid) {
    is_completion(board.pair.chart(side), grid)
      and not is_same_grid(board.pair.chart(side), grid, known)
  }

  if board.pair.chart(side).counts.any(it => board.most(none, side, it) < it.wanted) { return none }

  gap = gaps.first() else return if_new(board.pair.chart(side), board.cloth.grid(side), known)
  for motif in Motif.all {
    if not board.fits(none, gap, motif) { continue }
    board.cloth.put(gap, motif)
    if search(edit board, side, gaps[1..], known) is some(grid) { return grid }
    board.cloth.put(gap, none)
  }

  none
}

fn if_new(chart: Chart, grid: Grid, known: Grid) -> Grid? {
  differs = chart.squares().any(square => grid.at(square) != known.at(square))
  if differs and chart.is_completed_by(grid) { grid } else { none }
}
