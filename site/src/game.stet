// The state of the game, and every move that the player can make.
import ./rules/grid { Motif }
import ./rules/pair { Overlap, Place }
import ./rules/wedding { Wedding }
import ./rules/work { Work }

pub var wedding = Wedding(:from_album(1))
pub var work = Work {}

// The motif in hand, or none for the scissors.
pub var chosen: Motif? = Motif.heart

var picked: Overlap? = none

pub live pair = @wedding.puzzle.pair
pub live board = @work.board(@pair)
pub live is_finished = @work.is_finished(@wedding.puzzle)

// The overlap that the player is trying. It's always open, and is never the last one.
pub live trial: Overlap? = if @board.open.size > 1 {
  @board.open.first_where(it => @picked == it)
} else {
  none
}

pub live laid = if @trial is none { @board.pinned() } else { @trial }

pub fn choose(motif: Motif?) { @chosen = motif }

// Sewing a motif where it already is unpicks it.
pub fn use_tool(place: Place) {
  @work.sew(@pair, place, if @board.cloth.at(place) == @chosen { none } else { @chosen })
}

// The first press on an overlap tries it, the second crosses it off, and the third reopens it.
pub fn pick(overlap: Overlap) {
  if @trial == overlap { return cross_off_trial() }
  @work.restore(overlap)
  @picked = overlap
}

pub fn cross_off_trial() {
  overlap = @trial else return
  _ = @work.cross_off(@pair, overlap)
  @picked = none
}

pub fn start_over() {
  @work = Work {}
  @picked = none
}
