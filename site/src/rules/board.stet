// What's known partway through a puzzle, and what that plainly rules out for one square.
import ./chart { Count }
import ./grid { Motif, Square }
import ./pair { Cloth, Overlap, Pair, Place, Side }

// `open` has the overlaps that haven't been crossed off.
pub data Board { pair: Pair, cloth: Cloth, open: List<Overlap> }

pub fn Board.start(take pair: Pair) -> Board {
  Board { cloth: pair.given(), open: pair.overlaps, pair }
}

// The board as it was given. Claims use this, so that a slip in `Board.start` can't change them.
pub spec fn start_of(pair: Pair) -> Board {
  Board { pair, cloth: pair.given(), open: pair.overlaps }
}

// The charts are pinned together once a single overlap is left.
pub fn Board.pinned(self) -> Overlap? {
  if @open is [only] { only } else { none }
}

// Why a motif can't go on a square. A row is spoken for if other motifs need all of its gaps.
pub type Obstacle = taken | beside(Square) | row_has_enough | row_is_spoken_for

// Goes by the rules of the square's own family alone.
pub fn Board.obstacle(self, place: Place, motif: Motif) -> Obstacle? {
  if @cloth.at(place) is some(there) {
    return if there == motif { none } else { :taken }
  }

  chart = @pair.chart(place.side)
  grid = @cloth.grid(place.side)
  if chart.banned_neighbor(grid, place.square, motif) is some(neighbor) { return :beside(neighbor) }

  match chart.owed(grid, place.square.row, motif) {
    some(owed) if owed <= 0 => :row_has_enough
    none if chart.spare(grid, place.square.row) <= 0 => :row_is_spoken_for
    else => none
  }
}

pub fn Board.twin(self, overlap: Overlap?, place: Place) -> Place? {
  @pair.twin(try overlap, place)
}

// A square in the overlap has to satisfy both families.
pub fn Board.fits(self, overlap: Overlap?, place: Place, motif: Motif) -> Bool {
  if @obstacle(place, motif) is not none { return false }
  twin = @twin(overlap, place) else return true
  @obstacle(twin, motif) is none
}

// The square's own motif, or else the one that the overlap carries across from its twin.
pub fn Board.carried(self, overlap: Overlap?, place: Place) -> Motif? {
  if @cloth.at(place) is some(motif) { return motif }
  @cloth.at(try @twin(overlap, place))
}

// How many squares of a count's row are sure to hold its motif.
pub fn Board.fewest(self, overlap: Overlap?, side: Side, count: Count) -> Int {
  row = @pair.chart(side).row(count.row)
  row.count(square => @carried(overlap, Place { side, square }) == count.motif)
}

// How many squares of a count's row hold its motif, or still could.
pub fn Board.most(self, overlap: Overlap?, side: Side, count: Count) -> Int {
  row = @pair.chart(side).row(count.row)
  row.count(square => @fits(overlap, Place { side, square }, count.motif))
}

// The empty squares of a count's row that its motif doesn't fit.
pub fn Board.blocked(self, overlap: Overlap?, side: Side, count: Count) -> List<Place> {
  gaps = @pair.row(side, count.row).filter(place => @cloth.at(place) is none)
  gaps.filter(place => not @fits(overlap, place, count.motif))
}
