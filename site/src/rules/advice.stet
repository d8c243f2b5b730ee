// The sentence under the charts, which says where things stand and what to do next.
import ./board { Board }
import ./pair { Overlap, Place }
import ./wedding { Wedding }

// `laid` is the overlap that's being tried, or that's pinned.
pub fn advise(wedding: Wedding, board: Board, laid: Overlap?) -> Text {
  overlap = laid
    else return "Pick an overlap on the map to try it, or sew a square that a family’s rules settle."
  is_pinned = board.pinned() is not none
  if board.pair.places().first_where(it => board.pair.clashes(board.cloth, overlap, it))
      is some(place) {
    remedy = if is_pinned { "Unpick a square, or reopen an overlap." } else { "Cross it off!" }
    return "{describe_clash(wedding, board, overlap, place)} {remedy}"
  }

  if is_pinned {
    "Pinned! What you sew inside the gold line shows on both charts, and has to suit both families."
  } else {
    "No clash yet. If this overlap would break a family’s rule, cross it off. If not, sew more and look again."
  }
}

pub fn describe_clash(wedding: Wedding, board: Board, overlap: Overlap, place: Place) -> Text {
  twin = board.twin(overlap, place) else panic("a clash is between twins")
  "This overlap lays {motif_at(wedding, board, twin)} on {motif_at(wedding, board, place)}."
}

// Gives a phrase such as "the star at Hale B3".
pub fn motif_at(wedding: Wedding, board: Board, place: Place) -> Text {
  motif = board.cloth.at(place) else panic("only a sewn square is described")
  "the {motif.name} at {wedding.name_of(place)}"
}
