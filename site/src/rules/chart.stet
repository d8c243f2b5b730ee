// One family's chart, and what it takes to complete it.
import ./grid { Grid, Index, Length, Motif, Square, max_length }

// Two motifs that a family never lets touch. They may be the same motif.
pub data Ban { one: Motif, other: Motif }

pub type Quantity = Int where 0 <= it <= max_length

// A row holds exactly this many of a motif.
pub data Count { row: Index, motif: Motif, wanted: Quantity }

// Gives a phrase such as "2 hearts" or "no moons".
pub fn Count.amount(self) -> Text {
  if @wanted == 0 { "no {@motif.plural}" } else { @wanted.with_noun(@motif.name, @motif.plural) }
}

pub data Chart { width: Length, height: Length, given: Grid, bans: List<Ban>, counts: List<Count> }

pub fn Chart.has(self, square: Square) -> Bool { square.row < @height and square.column < @width }

pub fn Chart.row(self, row: Index) -> List<Square> {
  claim every square: Square { result.has(square) == (@has(square) and square.row == row) }
  claim every column, square in result {
    @has(square) and square.row == row and square.column == column
  }

  List.filled_by(if row < @height { @width } else { 0 }, column => Square { row, column })
}

pub fn Chart.squares(self) -> List<Square> {
  claim every square: Square { result.has(square) == @has(square) }

  var squares = List<Square>()
  for row in 0..@height { squares.append(@row(row)) }
  squares
}

pub fn Ban.is_between(self, a: Motif, b: Motif) -> Bool {
  (@one == a and @other == b) or (@one == b and @other == a)
}

pub fn Chart.keeps_apart(self, a: Motif, b: Motif) -> Bool {
  claim result == (@bans.has(Ban { one: a, other: b }) or @bans.has(Ban { one: b, other: a }))

  @bans.any(ban => ban.is_between(a, b))
}

// Counts only this chart's own squares, whatever else the grid holds.
pub fn Chart.held(self, grid: Grid, row: Index, motif: Motif) -> Int {
  @row(row).count(square => grid.at(square) == motif)
}

// How many more of a motif the row's count asks for, or none if the row has no such count.
pub fn Chart.owed(self, grid: Grid, row: Index, motif: Motif) -> Int? {
  count = try @counts.first_where(it => it.row == row and it.motif == motif)
  count.wanted - @held(grid, row, motif)
}

pub fn Chart.gaps(self, grid: Grid, row: Index) -> Int {
  @row(row).count(square => grid.at(square) is none)
}

// How many of a row's empty squares its counts don't need.
pub fn Chart.spare(self, grid: Grid, row: Index) -> Int {
  @gaps(grid, row) - Motif.all.sum(motif => @owed(grid, row, motif) else 0)
}

// A completion fills every square, keeps what was given, and obeys each ban and each count.
pub spec fn is_completion(chart: Chart, grid: Grid) -> Bool {
  is_filled = every square: Square {
    if chart.has(square) {
      grid.at(square) is not none
        and (chart.given.at(square) is none or chart.given.at(square) == grid.at(square))
    }
  }

  obeys_bans = every a: Square, b: Square {
    if chart.has(a)
        and chart.has(b)
        and a.touches(b)
        and grid.at(a) is some(one)
        and grid.at(b) is some(other) {
      not chart.keeps_apart(one, other)
    }
  }

  obeys_counts = every count in chart.counts {
    chart.held(grid, count.row, count.motif) == count.wanted
  }

  is_filled and obeys_bans and obeys_counts
}

// Finds a square beside this one whose motif may not touch `motif`.
pub fn Chart.banned_neighbor(self, grid: Grid, square: Square, motif: Motif) -> Square? {
  for beside in square.neighbors() {
    neighbor = beside else continue
    if @has(neighbor) and grid.at(neighbor) is some(other) and @keeps_apart(motif, other) {
      return neighbor
    }
  }

  none
}

pub fn Chart.is_completed_by(self, grid: Grid) -> Bool {
  claim result == is_completion(self, grid)

  @squares().all(square => @is_well_filled(grid, square))
    and @counts.all(count => @held(grid, count.row, count.motif) == count.wanted)
}

fn Chart.is_well_filled(self, grid: Grid, square: Square) -> Bool {
  motif = grid.at(square) else return false
  (@given.at(square) else motif) == motif and @banned_neighbor(grid, square, motif) is none
}
