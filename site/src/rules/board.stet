// What's known partway through a puzzle, and what that plainly rules out for one square.
import ./chart { Chart, Tally }
import ./grid { Grid, Motif, Square }
import ./pair { Cloth, Overlap, Pair, Place, Quilt, Side, is_solution }

// `open` has the overlaps that haven't been crossed off.
pub data Board { pair: Pair, cloth: Cloth, open: List<Overlap> }

pub fn Board.start(take pair: Pair) -> Board {
  Board { cloth: pair.given(), open: pair.overlaps, pair }
}

// The charts are pinned together once a single overlap is left.
pub fn Board.pinned(self) -> Overlap? {
  if @open is [only] { only } else { none }
}

spec fn is_part_of(chart: Chart, partial: Grid, whole: Grid) -> Bool {
  every square: Square {
    if chart.has(square) {
      partial.at(square) is none or partial.at(square) == whole.at(square)
    }
  }
}

// Whether this quilt is a solution that the board hasn't ruled out.
pub spec fn allows(board: Board, quilt: Quilt) -> Bool {
  is_solution(board.pair, quilt)
    and board.open.has(quilt.overlap)
    and is_part_of(board.pair.left, board.cloth.left, quilt.cloth.left)
    and is_part_of(board.pair.right, board.cloth.right, quilt.cloth.right)
}

// Why a motif can't go on a square.
pub type Obstacle = taken | beside(Square) | row_is_full(Tally)

// Goes by the rules of the square's own family alone.
pub fn Board.obstacle(self, place: Place, motif: Motif) -> Obstacle? {
  if @cloth.at(place) is some(there) {
    return if there == motif { none } else { :taken }
  }

  chart = @pair.chart(place.side)
  grid = @cloth.grid(place.side)
  if chart.banned_neighbor(grid, place.square, motif) is some(neighbor) { return :beside(neighbor) }

  tally = try chart.tallies.first_where(it => it.row == place.square.row and it.motif == motif)
  if chart.count(grid, tally.row, motif) >= tally.count { :row_is_full(tally) } else { none }
}

pub fn Board.twin(self, overlap: Overlap?, place: Place) -> Place? {
  @pair.twin(try overlap, place)
}

// A square in the overlap has to satisfy both families.
pub fn Board.fits(self, overlap: Overlap?, place: Place, motif: Motif) -> Bool {
  if @obstacle(place, motif) is not none { return false }
  twin = @twin(overlap, place) else return true
  @obstacle(twin, motif) is none
}

// The square's own motif, or else the one that the overlap carries across from its twin.
pub fn Board.carried(self, overlap: Overlap?, place: Place) -> Motif? {
  if @cloth.at(place) is some(motif) { return motif }
  @cloth.at(try @twin(overlap, place))
}

// How many squares of a tally's row are sure to hold its motif.
pub fn Board.fewest(self, overlap: Overlap?, side: Side, tally: Tally) -> Int {
  row = @pair.chart(side).row(tally.row)
  row.count(square => @carried(overlap, Place { side, square }) == tally.motif)
}

// How many squares of a tally's row hold its motif, or still could.
pub fn Board.most(self, overlap: Overlap?, side: Side, tally: Tally) -> Int {
  row = @pair.chart(side).row(tally.row)
  row.count(square => @fits(overlap, Place { side, square }, tally.motif))
}

// A wider test counts at least as many squares, and if it counts no more then it's the same test.
proof fn wider_count(squares: [Square], narrow: fn(Square) -> Bool, wide: fn(Square) -> Bool) {
  require every square in squares {
    if narrow(square) { wide(square) }
  }

  claim squares.count(narrow) <= squares.count(wide)
  claim if squares.count(narrow) == squares.count(wide) {
    every square in squares { narrow(square) == wide(square) }
  }

  if squares.size > 0 { wider_count(squares[..squares.size - 1], narrow, wide) }
}

// A row isn't yet full of a motif that a solution has on one of its empty squares.
proof fn row_has_room(chart: Chart, partial: Grid, whole: Grid, empty: Square, motif: Motif) {
  require is_part_of(chart, partial, whole), chart.has(empty)
  require partial.at(empty) is none, whole.at(empty) == motif
  claim chart.count(partial, empty.row, motif) < chart.count(whole, empty.row, motif)

  prove chart.row(empty.row).has(empty)

  wider_count(
    chart.row(empty.row),
    square => partial.at(square) == motif,
    square => whole.at(square) == motif,
  )
}

proof fn solution_has_no_obstacle(board: Board, quilt: Quilt, place: Place, motif: Motif) {
  require allows(board, quilt), board.pair.has(place), quilt.cloth.at(place) == motif
  claim board.obstacle(place, motif) is none

  chart = board.pair.chart(place.side)
  partial = board.cloth.grid(place.side)
  prove chart.banned_neighbor(partial, place.square, motif) is none
  if board.cloth.at(place) is none {
    row_has_room(chart, partial, quilt.cloth.grid(place.side), place.square, motif)
  }
}

// A solution's motifs always fit, whether its overlap is supposed or none is.
pub proof fn solution_fits(board: Board, quilt: Quilt, overlap: Overlap?) {
  require allows(board, quilt), overlap is none or overlap == quilt.overlap
  claim every place: Place, motif: Motif {
    if board.pair.has(place) and quilt.cloth.at(place) == motif {
      board.fits(overlap, place, motif)
    }
  }

  prove every place: Place, motif: Motif {
    if board.pair.has(place) and quilt.cloth.at(place) == motif {
      board.obstacle(place, motif) is none
    }
  } by {
    solution_has_no_obstacle(board, quilt, place, motif)
  }
}

// A tally lies between `fewest` and `most`. If it equals `most`, it needs every square that fits.
pub proof fn tally_is_bounded(
  board: Board,
  quilt: Quilt,
  overlap: Overlap?,
  side: Side,
  tally: Tally,
) {
  require allows(board, quilt), overlap is none or overlap == quilt.overlap
  require board.pair.chart(side).tallies.has(tally)
  claim board.fewest(overlap, side, tally) <= tally.count <= board.most(overlap, side, tally)
  claim if board.most(overlap, side, tally) == tally.count {
    every square in board.pair.chart(side).row(tally.row) {
      place = Place { side, square }
      if board.fits(overlap, place, tally.motif) { quilt.cloth.at(place) == tally.motif }
    }
  }

  solution_fits(board, quilt, overlap)
  row = board.pair.chart(side).row(tally.row)
  wider_count(
    row,
    square => board.carried(overlap, Place { side, square }) == tally.motif,
    square => quilt.cloth.grid(side).at(square) == tally.motif,
  )
  wider_count(
    row,
    square => quilt.cloth.grid(side).at(square) == tally.motif,
    square => board.fits(overlap, Place { side, square }, tally.motif),
  )
}
