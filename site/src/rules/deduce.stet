// The steps by which a puzzle is solved. Each needs only what's on the board, with no guessing, so
// each can be put in a sentence as a hint.
import ./board { Board }
import ./chart { Tally }
import ./grid { Motif }
import ./pair { Overlap, Place, Quilt, Side }
import ./soundness { allows, solution_fits, tally_is_bounded }

pub type Step = sew(Place, Motif, Reason) | cross_off(Overlap, Flaw)

// Why a square has to hold a motif.
pub type Reason = nothing_else_fits | row_needs(Tally)

// What would go wrong if the charts overlapped in some way.
pub type Flaw = clash(Place) | nothing_fits(Place) | too_many(Side, Tally) | too_few(Side, Tally)

pub spec fn is_true_of(step: Step, quilt: Quilt) -> Bool {
  match step {
    :sew(place, motif, _) => quilt.cloth.at(place) == motif
    :cross_off(overlap, _) => quilt.overlap != overlap
  }
}

// A step is forced if it's true of every solution that's still possible.
pub spec fn is_forced(board: Board, step: Step) -> Bool {
  every quilt: Quilt {
    if allows(board, quilt) { is_true_of(step, quilt) }
  }
}

// Finds the flaw that's easiest to see.
fn find_flaw(board: Board, overlap: Overlap) -> Flaw? {
  claim if result is some(flaw) { is_forced(board, :cross_off(overlap, flaw)) }

  patch = board.pair.places().filter(place => board.twin(overlap, place) is not none)
  for place in patch {
    if board.pair.clashes(board.cloth, overlap, place) { return :clash(place) }
  }

  for place in patch.sorted_by(it => board.carried(overlap, it) is none) {
    if not Motif.all.any(motif => board.fits(overlap, place, motif)) {
      prove every quilt: Quilt {
        if allows(board, quilt) { quilt.overlap != overlap }
      } by {
        solution_fits(board, quilt, quilt.overlap)
      }

      return :nothing_fits(place)
    }
  }

  for side in Side.all {
    for tally in board.pair.chart(side).tallies {
      if tally_flaw(board, overlap, side, tally) is some(flaw) { return flaw }
    }
  }

  none
}

fn tally_flaw(board: Board, overlap: Overlap, side: Side, tally: Tally) -> Flaw? {
  proved require board.pair.chart(side).tallies.has(tally)
  claim every quilt: Quilt {
    if allows(board, quilt) and quilt.overlap == overlap { result is none }
  } by {
    tally_is_bounded(board, quilt, overlap, side, tally)
  }

  if board.fewest(overlap, side, tally) > tally.count { return :too_many(side, tally) }
  if board.most(overlap, side, tally) < tally.count { return :too_few(side, tally) }
  none
}

// Fills an empty square if only one motif fits it.
fn square_step(board: Board, place: Place) -> Step? {
  proved require board.pair.has(place)
  claim if result is some(step) { is_forced(board, step) }

  if board.cloth.at(place) is not none { return none }
  overlap = board.pinned()
  motif = try Motif.all.first_where(it => board.fits(overlap, place, it))
  if Motif.all.any(other => other != motif and board.fits(overlap, place, other)) { return none }

  prove every quilt: Quilt {
    if allows(board, quilt) { quilt.cloth.at(place) == motif }
  } by {
    solution_fits(board, quilt, overlap)
  }

  :sew(place, motif, :nothing_else_fits)
}

// Fills a row's squares with a motif if its tally needs every one that it fits.
fn row_steps(board: Board, side: Side, tally: Tally) -> List<Step> {
  proved require board.pair.chart(side).tallies.has(tally)
  claim every quilt: Quilt {
    if allows(board, quilt) {
      every step in result { is_true_of(step, quilt) }
    }
  } by {
    tally_is_bounded(board, quilt, board.pinned(), side, tally)
  }

  overlap = board.pinned()
  if board.most(overlap, side, tally) != tally.count { return [] }
  board.pair.chart(side)
    .row(tally.row)
    .map(square => Place { side, square })
    .filter(place => board.cloth.at(place) is none and board.fits(overlap, place, tally.motif))
    .map(place => Step.sew(place, tally.motif, :row_needs(tally)))
}

// Lists every step that can be taken now.
pub fn next_steps(board: Board) -> List<Step> {
  claim every step in result { is_forced(board, step) }

  var steps = List<Step>()
  for overlap in board.open {
    if find_flaw(board, overlap) is some(flaw) { steps.push(:cross_off(overlap, flaw)) }
  }

  for place in board.pair.places() {
    if square_step(board, place) is some(step) { steps.push(step) }
  }

  for side in Side.all {
    for tally in board.pair.chart(side).tallies { steps.append(row_steps(board, side, tally)) }
  }

  steps
}

pub fn apply(edit board: Board, step: Step) {
  claim identical(board.pair, old board.pair)
  claim every quilt: Quilt {
    if allows(old board, quilt) and is_true_of(step, quilt) { allows(board, quilt) }
  }

  match step {
    :sew(place, motif, _) => board.cloth.put(place, motif)
    :cross_off(overlap, _) => board.open.retain(other => other != overlap)
  }
}

// Takes steps until there are none left.
pub fn deduce(edit board: Board) {
  // No solution is ever lost.
  claim every quilt: Quilt {
    if allows(old board, quilt) { allows(board, quilt) }
  }

  claim identical(board.pair, old board.pair)

  loop {
    steps = next_steps(board)
    if steps.is_empty() { return }
    for step in steps { apply(edit board, step) }
  }
}
