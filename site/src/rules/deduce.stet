// The steps by which a puzzle is solved. Each needs only what's on the board, with no guessing, so
// each can be put in a sentence as a hint.
import ./board { Board }
import ./chart { Count }
import ./grid { Motif }
import ./pair { Overlap, Place, Quilt, Side }
import ./progress { has_taken, is_at_rest, knows_as_much, step_was_taken }
import ./soundness { allows, solution_fits, count_is_bounded }

pub type Step = sew(Place, Motif, Reason) | cross_off(Overlap, Flaw)

// Why a square has to hold a motif.
pub type Reason = nothing_else_fits | row_needs(Count)

// What would go wrong if the charts overlapped in some way.
pub type Flaw = clash(Place) | nothing_fits(Place) | too_many(Side, Count) | too_few(Side, Count)

// A plain step sews a square, or crosses off an overlap where two motifs clash.
pub fn Step.is_plain(self) -> Bool { self is :sew(_, _, _) | :cross_off(_, :clash(_)) }

pub spec fn is_true_of(step: Step, quilt: Quilt) -> Bool {
  match step {
    :sew(place, motif, _) => quilt.cloth.at(place) == motif
    :cross_off(overlap, _) => quilt.overlap != overlap
  }
}

// Whether a step is still to be taken, and the reason that it gives is true of the board.
pub spec fn follows(board: Board, step: Step) -> Bool {
  match step {
    :sew(place, motif, reason) => board.pair.has(place)
      and board.cloth.at(place) is none
      and board.fits(board.pinned(), place, motif)
      and is_reason_to_sew(board, place, motif, reason)
    :cross_off(overlap, flaw) => board.open.has(overlap) and has_flaw(board, overlap, flaw)
  }
}

spec fn is_reason_to_sew(board: Board, place: Place, motif: Motif, reason: Reason) -> Bool {
  match reason {
    :nothing_else_fits => every other: Motif {
      other == motif or not board.fits(board.pinned(), place, other)
    }
    :row_needs(count) => board.pair.chart(place.side).counts.has(count)
      and count.row == place.square.row
      and count.motif == motif
      and board.most(board.pinned(), place.side, count) == count.wanted
  }
}

pub spec fn has_flaw(board: Board, overlap: Overlap, flaw: Flaw) -> Bool {
  match flaw {
    :clash(place) => board.pair.clashes(board.cloth, overlap, place)
    :nothing_fits(place) => board.twin(overlap, place) is not none
      and every motif: Motif { not board.fits(overlap, place, motif) }
    :too_many(side, count) =>
      board.pair.chart(side).counts.has(count) and board.fewest(overlap, side, count) > count.wanted
    :too_few(side, count) =>
      board.pair.chart(side).counts.has(count) and board.most(overlap, side, count) < count.wanted
  }
}

// A true reason is enough by itself to settle its step. So a step that follows is true of every
// solution that's still possible, and the functions below need only claim that their steps follow.
pub proof fn reason_is_enough(board: Board, step: Step, quilt: Quilt) {
  require follows(board, step), allows(board, quilt)
  claim is_true_of(step, quilt)

  match step {
    :sew(_, _, :nothing_else_fits) => solution_fits(board, quilt, board.pinned())
    :sew(place, _, :row_needs(count)) =>
      count_is_bounded(board, quilt, board.pinned(), place.side, count)
    :cross_off(_, :clash(_) | :nothing_fits(_)) => solution_fits(board, quilt, quilt.overlap)
    :cross_off(_, :too_many(side, count) | :too_few(side, count)) =>
      count_is_bounded(board, quilt, quilt.overlap, side, count)
  }
}

pub spec fn is_stuck(board: Board) -> Bool {
  every step: Step { not follows(board, step) }
}

// This spells out which steps are plain, so that a slip in `is_plain` can't change it.
pub spec fn has_no_plain_step(board: Board) -> Bool {
  has_nothing_to_sew(board) and every overlap in board.open { has_no_clash(board, overlap) }
}

spec fn has_nothing_to_sew(board: Board) -> Bool {
  every place: Place, motif: Motif, reason: Reason {
    not follows(board, :sew(place, motif, reason))
  }
}

spec fn has_no_clash(board: Board, overlap: Overlap) -> Bool {
  every place: Place { not has_flaw(board, overlap, :clash(place)) }
}

// Finds one flaw, which is the only reason that a hint can give against this overlap. It looks for
// a clash first, since that's a plain step, then at single squares, and last at whole rows.
fn find_flaw(board: Board, overlap: Overlap) -> Flaw? {
  claim if result is some(flaw) { has_flaw(board, overlap, flaw) }
  claim if result is none {
    every flaw: Flaw { not has_flaw(board, overlap, flaw) }
  }

  claim result is some(:clash(_)) or has_no_clash(board, overlap)

  patch = board.pair.places().filter(place => board.twin(overlap, place) is not none)
  for place in patch {
    if board.pair.clashes(board.cloth, overlap, place) { return :clash(place) }
  }

  spec shared = patch

  // Squares with a motif on either chart come first, since false sorts before true. A hint needs
  // one reason why that motif can't be carried across, but four why nothing suits two empty
  // squares.
  for place in patch.sorted_by(it => board.carried(overlap, it) is none) {
    if not Motif.all.any(motif => board.fits(overlap, place, motif)) { return :nothing_fits(place) }
  }

  // No square has a flaw, so only a row can.
  prove every place: Place { board.twin(overlap, place) is none or shared.has(place) }
  prove every place: Place { not has_flaw(board, overlap, :clash(place)) }
  prove every place in shared { Motif.all.any(motif => board.fits(overlap, place, motif)) }
  for side in Side.all {
    for count in board.pair.chart(side).counts {
      if count_flaw(board, overlap, side, count) is some(flaw) { return flaw }
    }
  }

  prove every side in Side.all {
    every count in board.pair.chart(side).counts { can_be_met(board, overlap, side, count) }
  }

  none
}

spec fn can_be_met(board: Board, overlap: Overlap, side: Side, count: Count) -> Bool {
  opaque
  board.fewest(overlap, side, count) <= count.wanted <= board.most(overlap, side, count)
}

fn count_flaw(board: Board, overlap: Overlap, side: Side, count: Count) -> Flaw? {
  claim if result is none { can_be_met(board, overlap, side, count) }

  if board.fewest(overlap, side, count) > count.wanted { return :too_many(side, count) }
  if board.most(overlap, side, count) < count.wanted { return :too_few(side, count) }
  none
}

// Fills an empty square if only one motif fits it.
fn square_step(board: Board, place: Place) -> Step? {
  proved require board.pair.has(place)
  claim if result is some(step) { follows(board, step) and step.is_plain() }
  claim if result is none { square_is_stuck(board, place) }

  if board.cloth.at(place) is not none { return none }
  overlap = board.pinned()
  motif = try Motif.all.first_where(it => board.fits(overlap, place, it))
  if Motif.all.any(other => other != motif and board.fits(overlap, place, other)) { return none }
  :sew(place, motif, :nothing_else_fits)
}

spec fn square_is_stuck(board: Board, place: Place) -> Bool {
  opaque
  every motif: Motif { not follows(board, :sew(place, motif, :nothing_else_fits)) }
}

// Fills a row's squares with a motif if its count needs every one that it fits.
fn row_steps(board: Board, side: Side, count: Count) -> List<Step> {
  proved require board.pair.chart(side).counts.has(count)
  claim every step in result { follows(board, step) and step.is_plain() }
  claim if result.is_empty() { row_is_stuck(board, side, count) }

  overlap = board.pinned()
  if board.most(overlap, side, count) != count.wanted { return [] }
  board.pair.chart(side)
    .row(count.row)
    .map(square => Place { side, square })
    .filter(place => board.cloth.at(place) is none and board.fits(overlap, place, count.motif))
    .map(place => Step.sew(place, count.motif, :row_needs(count)))
}

spec fn row_is_stuck(board: Board, side: Side, count: Count) -> Bool {
  opaque
  every place: Place, motif: Motif {
    place.side != side or not follows(board, :sew(place, motif, :row_needs(count)))
  }
}

fn crossing_steps(board: Board) -> List<Step> {
  claim every step in result { follows(board, step) }
  claim if result.is_empty() {
    every overlap in board.open {
      every flaw: Flaw { not has_flaw(board, overlap, flaw) }
    }
  }

  claim result.any(step => step.is_plain())
    or every overlap in board.open { has_no_clash(board, overlap) }

  var steps = List<Step>()
  for overlap in board.open {
    if find_flaw(board, overlap) is some(flaw) { steps.push(:cross_off(overlap, flaw)) }
  }

  steps
}

fn sewing_steps(board: Board) -> List<Step> {
  claim every step in result { follows(board, step) }
  claim every step in result { step.is_plain() }
  claim if result.is_empty() { has_nothing_to_sew(board) }

  var steps = List<Step>()
  for place in board.pair.places() {
    if square_step(board, place) is some(step) { steps.push(step) }
  }

  for side in Side.all {
    for count in board.pair.chart(side).counts { steps.append(row_steps(board, side, count)) }
  }

  prove if steps.is_empty() { has_nothing_to_sew(board) } by {
    prove every place in board.pair.places() { square_is_stuck(board, place) }
    prove every side in Side.all {
      every count in board.pair.chart(side).counts { row_is_stuck(board, side, count) }
    }
  }

  steps
}

// Lists every step that can be taken now.
pub fn next_steps(board: Board) -> List<Step> {
  claim every step in result { follows(board, step) }
  claim if result.is_empty() { is_stuck(board) }
  claim result.any(step => step.is_plain()) or has_no_plain_step(board)

  crossing_steps(board) + sewing_steps(board)
}

pub fn plain_steps(board: Board) -> List<Step> {
  claim every step in result { step.is_plain() and follows(board, step) }
  claim result.is_empty() == has_no_plain_step(board)

  next_steps(board).filter(step => step.is_plain())
}

pub fn apply(edit board: Board, step: Step) {
  claim has_taken(board, step)
  claim identical(board.pair, old board.pair)
  claim every earlier: Board, quilt: Quilt {
    if knows_as_much(old board, earlier) and allows(old board, quilt) and is_true_of(step, quilt) {
      knows_as_much(board, earlier)
    }
  }

  claim if (old board).open.all_distinct(it => it) { board.open.all_distinct(it => it) }
  claim every quilt: Quilt {
    if allows(old board, quilt) and is_true_of(step, quilt) { allows(board, quilt) }
  }

  claim every later: Board {
    if knows_as_much(later, old board) and has_taken(later, step) { knows_as_much(later, board) }
  }

  match step {
    :sew(place, motif, _) => board.cloth.put(place, motif)
    :cross_off(overlap, _) => board.open.retain(other => other != overlap)
  }
}

// Takes steps until there are none left.
pub fn deduce(edit board: Board) {
  claim is_stuck(board)

  // No solution is ever lost.
  claim every quilt: Quilt {
    if allows(old board, quilt) { allows(board, quilt) }
  }

  // A player who makes no mistake gets at least as far, in whatever order they work.
  claim every later: Board, answer: Quilt {
    if is_at_rest(later, answer) and knows_as_much(later, old board) { knows_as_much(later, board) }
  }

  claim identical(board.pair, old board.pair)

  loop {
    steps = next_steps(board)
    if steps.is_empty() { return }
    prove every later: Board, answer: Quilt, step: Step {
      if is_at_rest(later, answer) and knows_as_much(later, board) and steps.has(step) {
        has_taken(later, step)
      }
    } by {
      step_was_taken(board, later, answer, step)
    }

    prove every quilt: Quilt, step: Step {
      if allows(board, quilt) and steps.has(step) { is_true_of(step, quilt) }
    } by {
      reason_is_enough(board, step, quilt)
    }

    for step in steps { apply(edit board, step) }
  }
}
