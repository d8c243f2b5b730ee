// The three sizes of quilt, and the map of overlaps that each one has.
import ./grid { Distance, Length }
import ./pair { Overlap }

// A bed's map lets the right chart slip up or down by `slip` rows, and overlap the left by 2 to
// `widest` columns. Each chart has `bans` bans, and is given at least `givens` squares.
pub table Bed | label: Str | length: Length | slip: Distance | widest: Length | bans: Int
    | givens: Int {
  cradle | "Cradle" | 4 | 1 | 3 | 3 | 5
  single | "Single" | 5 | 2 | 3 | 4 | 8
  double | "Double" | 6 | 2 | 4 | 4 | 10
}

// Lists the overlaps as the map shows them: the top row first, and the widest first in each row.
pub fn map_for(bed: Bed) -> List<Overlap> {
  var overlaps = List<Overlap>()
  for down in -bed.slip..=bed.slip {
    for columns in reverse 2..bed.widest + 1 {
      overlaps.push(Overlap { down, across: bed.length - columns })
    }
  }

  overlaps
}

expect Bed.all.map(bed => map_for(bed).size) == [6, 10, 15]
