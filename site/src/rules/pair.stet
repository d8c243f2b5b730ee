// Two charts, the ways that they might overlap, and what makes a joined quilt right.
import ./chart { Chart, is_completion }
import ./grid { Distance, Grid, Index, Motif, Square }

pub type Side = left | right

pub fn Side.other(self) -> Side {
  if self == :left { :right } else { :left }
}

// A square of one chart or the other.
pub data Place { side: Side, square: Square }

// How far the right chart's top left corner lies from the left chart's.
pub data Overlap { down: Distance, across: Distance }

// `overlaps` has the choices that the map offers.
pub data Pair { left: Chart, right: Chart, overlaps: List<Overlap> }

// The motifs on both charts, finished or not.
pub data Cloth { left: Grid = Grid(), right: Grid = Grid() }

pub data Quilt { cloth: Cloth, overlap: Overlap }

pub fn Cloth.grid(self, side: Side) -> read Grid {
  if side == :left { @left } else { @right }
}

pub fn Cloth.at(self, place: Place) -> Motif? { @grid(place.side).at(place.square) }

pub fn Cloth.put(edit self, place: Place, motif: Motif?) {
  claim @at(place) == motif
  claim every other: Place { other == place or @at(other) == (old self).at(other) }

  match place.side {
    :left => @left.put(place.square, motif)
    :right => @right.put(place.square, motif)
  }
}

pub fn Pair.chart(self, side: Side) -> read Chart {
  if side == :left { @left } else { @right }
}

pub fn Pair.has(self, place: Place) -> Bool { @chart(place.side).has(place.square) }

pub fn Pair.given(self) -> Cloth { Cloth { left: @left.given, right: @right.given } }

pub fn Pair.places(self) -> List<Place> {
  claim every place: Place { result.has(place) == @has(place) }

  @left.squares().map(square => Place { side: :left, square })
    + @right.squares().map(square => Place { side: :right, square })
}

pub fn Pair.row(self, side: Side, row: Index) -> List<Place> {
  @chart(side).row(row).map(square => Place { side, square })
}

// A square's twin is the square of the other chart that it lies on, if there is one.
pub fn Pair.twin(self, overlap: Overlap, place: Place) -> Place? {
  square = try match place.side {
    :left => place.square.moved(-overlap.down, -overlap.across)
    :right => place.square.moved(overlap.down, overlap.across)
  }

  twin = Place { side: place.side.other(), square }
  if @has(place) and @has(twin) { twin } else { none }
}

pub proof fn twins_are_mutual(pair: Pair, overlap: Overlap, place: Place) {
  claim if pair.twin(overlap, place) is some(twin) { pair.twin(overlap, twin) == place }
}

// The rules of the game. The overlap is on the map, each chart is complete by its own family's
// rules, and squares that lie on each other hold the same motif.
pub spec fn is_solution(pair: Pair, quilt: Quilt) -> Bool {
  is_shared = every a: Square, b: Square {
    if pair.left.has(a)
        and pair.right.has(b)
        and a.row == b.row + quilt.overlap.down
        and a.column == b.column + quilt.overlap.across {
      quilt.cloth.left.at(a) == quilt.cloth.right.at(b)
    }
  }

  pair.overlaps.has(quilt.overlap)
    and is_completion(pair.left, quilt.cloth.left)
    and is_completion(pair.right, quilt.cloth.right)
    and is_shared
}

// Whether this square and its twin hold two different motifs.
pub fn Pair.clashes(self, cloth: Cloth, overlap: Overlap, place: Place) -> Bool {
  twin = @twin(overlap, place) else return false
  cloth.at(place) is some(one) and cloth.at(twin) is some(other) and one != other
}

pub fn Pair.has_clash(self, cloth: Cloth, overlap: Overlap) -> Bool {
  @places().any(place => @clashes(cloth, overlap, place))
}

pub fn Pair.is_solved_by(self, quilt: Quilt) -> Bool {
  claim result == is_solution(self, quilt)

  @overlaps.has(quilt.overlap)
    and @left.is_completed_by(quilt.cloth.left)
    and @right.is_completed_by(quilt.cloth.right)
    and not @places().any(place => @clashes(quilt.cloth, quilt.overlap, place))
}

// The width and height of the patch that the charts share.
pub fn Pair.patch_size(self, overlap: Overlap) -> (Int, Int) {
  width = min(@left.width, overlap.across + @right.width) - max(0, overlap.across)
  height = min(@left.height, overlap.down + @right.height) - max(0, overlap.down)
  (width, height)
}

// Gives a name such as "2 columns, 1 row down", by where the right chart lies.
pub fn Pair.name_of(self, overlap: Overlap) -> Text {
  rows = overlap.down.abs().with_noun("row", "rows")
  slip = if overlap.down == 0 {
    "level"
  } else if overlap.down < 0 {
    "{rows} up"
  } else {
    "{rows} down"
  }

  "{@patch_size(overlap).0.with_noun("column", "columns")}, {slip}"
}
