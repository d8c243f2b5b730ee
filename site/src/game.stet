// The state of the game, and every move that the player can make.
import ./rules/grid { Motif }
import ./rules/pair { Place }
import ./rules/wedding { Wedding }
import ./rules/work { Work }

pub var wedding = Wedding(:from_album(1))
pub var work = Work {}

// The motif in hand, or none for the scissors.
pub var chosen: Motif? = Motif.heart

pub live pair = @wedding.puzzle.pair
pub live board = @work.board(@pair)

pub fn choose(motif: Motif?) { @chosen = motif }

// Sewing a motif where it already is unpicks it.
pub fn use_tool(place: Place) {
  @work.sew(@pair, place, if @board.cloth.at(place) == @chosen { none } else { @chosen })
}
