// Motifs, squares, and grids that hold the one in the other.
import json { Json }

pub table Motif | letter: u8 | plural: Str {
  heart         | 'H'        | "hearts"
  star          | 'S'        | "stars"
  tree          | 'T'        | "trees"
  moon          | 'M'        | "moons"
}

// Six squares and their row's counts are as many as fit across a phone.
pub const max_length = 6

pub type Length = Int where 1 <= it <= max_length
pub type Index = Int where 0 <= it < max_length
pub type Distance = Int where -max_length <= it <= max_length

pub data Square { row: Index, column: Index }

// Returns none if the move leaves even the largest grid.
pub fn Square.moved(self, down: Distance, across: Distance) -> Square? {
  Square { row: try Index.of(@row + down), column: try Index.of(@column + across) }
}

// Squares touch along an edge. Meeting at a corner doesn't count.
pub fn Square.touches(self, other: Square) -> Bool {
  (@row - other.row).abs() + (@column - other.column).abs() == 1
}

pub fn Square.neighbors(self) -> [Square?; 4] {
  claim every other: Square { result.has(other) == @touches(other) }

  [@moved(-1, 0), @moved(0, -1), @moved(0, 1), @moved(1, 0)]
}

// Columns have letters and rows have numbers, as in "B3".
pub fn Square.name(self) -> Text { "{column_letter(@column)}{@row + 1}" }

pub fn column_letter(column: Index) -> Str { ["A", "B", "C", "D", "E", "F"][column] }

// Every grid has room for the largest chart, so no square is ever out of range.
pub type Grid { rows: [[Motif?; max_length]; max_length] }
pub Grid is Json

pub fn Grid.new() -> Grid { Grid { rows: [[none; max_length]; max_length] } }

pub fn Grid.at(self, square: Square) -> Motif? { @rows[square.row][square.column] }

pub fn Grid.put(edit self, square: Square, motif: Motif?) {
  claim @at(square) == motif
  claim every other: Square { other == square or @at(other) == (old self).at(other) }

  @rows[square.row][square.column] = motif
}

// Reads a grid that's written in the source, with a word for each row, as in "H.S .TM".
pub fn Grid.drawn(picture: Str) -> Grid {
  var grid = Grid()
  for row, word in picture.words().list() {
    for column, letter in word.bytes {
      if letter == '.' { continue }
      motif = Motif.all.first_where(it => it.letter == letter) else panic("no such motif")
      grid.put(Square { row, column }, motif)
    }
  }

  grid
}
