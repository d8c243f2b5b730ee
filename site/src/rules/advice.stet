// The sentence under the charts, which says where things stand and what to do next.
import ./board { Board }
import ./deduce { Flaw, follows, has_no_plain_step, is_stuck, plain_steps }
import ./faults { Fault, first_fault }
import ./pair { Overlap, Place, Quilt, is_solution }
import ./progress { is_at_rest }
import ./puzzle { Puzzle, is_right_work }
import ./wedding { Wedding }

// `laid` is the overlap that's being tried, or that's pinned.
pub fn advise(wedding: Wedding, board: Board, laid: Overlap?) -> Text {
  claim never panics

  if first_fault(board) is some(fault) { return describe_fault(wedding, board, fault) }
  if needs_closer_look(board) {
    return "The plain steps have run out. Try each open overlap, and look for a family’s rule that it would break."
  }

  if laid is some(overlap) { return advise_on_overlap(wedding, board, overlap) }
  if board.pair.places().all(place => board.cloth.at(place) is not none) {
    "Every square is sewn. Now cross off the overlaps that don’t fit. If none fits, ask for a hint."
  } else if board.open == board.pair.overlaps {
    "Neither chart can be solved alone, but somewhere they share a patch. Pick an overlap on the map to try it."
  } else {
    "Pick an overlap on the map to try it, or sew a square that a family’s rules settle."
  }
}

// This goes by the board alone, and not the answer, so it gives away no hidden mistake.
fn needs_closer_look(board: Board) -> Bool {
  claim result == (board.open.size >= 2 and has_no_plain_step(board))

  board.open.size > 1 and plain_steps(board).is_empty()
}

// A player who has made no mistake is never sent hunting for nothing.
pub proof fn closer_look_is_rewarded(puzzle: Puzzle, board: Board) {
  require is_right_work(puzzle, board), board.open.size >= 2, has_no_plain_step(board)
  claim any overlap: Overlap, flaw: Flaw { follows(board, :cross_off(overlap, flaw)) }

  // Nobody has to guess, so some step is left, and it isn't a plain one.
  prove not is_at_rest(board, puzzle.answer)
  prove not is_stuck(board)
}

fn advise_on_overlap(wedding: Wedding, board: Board, overlap: Overlap) -> Text {
  if find_clash(board, overlap) is some(place) {
    "{describe_clash(wedding, board, overlap, place)} {remedy_for(board, overlap, place).words}"
  } else if board.pinned() is not none {
    "Pinned! What you sew inside the gold line shows on both charts, and has to suit both families."
  } else {
    "No clash yet. If this would break a family’s rule, cross it off. If not, sew more and look again."
  }
}

// A clash between given squares comes first, since it doesn't depend on the player's sewing.
fn find_clash(board: Board, overlap: Overlap) -> Place? {
  clashes = board.pair.places().filter(place => board.pair.clashes(board.cloth, overlap, place))
  clashes.min_by(place => not board.pair.clashes(board.pair.given(), overlap, place))
}

table Remedy   | words: Str {
  cross_off    | "Cross it off!"
  check_sewing | "If your sewing is right, cross it off."
  unpin        | "Unpick a square, or reopen an overlap."
}

fn remedy_for(board: Board, overlap: Overlap, clash: Place) -> Remedy {
  // Whatever the player has sewn, they're never told outright to cross off the right overlap.
  claim every quilt: Quilt {
    if is_solution(board.pair, quilt) and quilt.overlap == overlap { result != :cross_off }
  }

  if board.pinned() is not none { return :unpin }
  if board.pair.clashes(board.pair.given(), overlap, clash) { :cross_off } else { :check_sewing }
}

fn describe_fault(wedding: Wedding, board: Board, fault: Fault) -> Text {
  match fault {
    :bad_seam(side, seam) => {
      first = motif_at(wedding, board, Place { side, square: seam.first })
      second = motif_at(wedding, board, Place { side, square: seam.second })
      "The {wedding.family(side)} family won’t let {first} touch {second}."
    }
    :too_many(side, count) =>
      "{wedding.row_name(side, count.row)} takes {count.amount()}, and has too many."
    :out_of_room(side, count) =>
      "{wedding.row_name(side, count.row)} takes {count.amount()}, and has run out of room."
  }
}

pub fn describe_clash(wedding: Wedding, board: Board, overlap: Overlap, place: Place) -> Text {
  twin = board.twin(overlap, place) else panic("a clash is between twins")
  "This overlap lays {motif_at(wedding, board, twin)} on {motif_at(wedding, board, place)}."
}

// Gives a phrase such as "the star at Hale B3".
pub fn motif_at(wedding: Wedding, board: Board, place: Place) -> Text {
  motif = board.cloth.at(place) else panic("only a sewn square is described")
  "the {motif.name} at {wedding.name_of(place)}"
}
