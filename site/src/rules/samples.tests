// Helpers for tests. The album's first wedding joins like this:
//
//     Hale         Okafor        joined
//     T . . .      S . . .       T S H H T
//     . . . .      H . . H       S H S M H
//     T S . .      . M . .       T S M S H
//     . . M H      . . . T       S H M H T
import ./grid { Square }
import ./pair { Overlap, Place, Side }
import ./puzzle { Puzzle }
import ./wedding { Wedding, WeddingId }

pub const true_overlap = Overlap { down: 0, across: 1 }

pub fn first_puzzle() -> Puzzle { Wedding(:from_album(1)).puzzle }

// The wedding that a link with this key opens.
pub fn wedding_called(key: Str) -> Wedding {
  Wedding(WeddingId.parse(key) else panic("no such wedding"))
}

pub fn hale(name: Str) -> Place { place(:left, name) }
pub fn okafor(name: Str) -> Place { place(:right, name) }

fn place(side: Side, name: Str) -> Place {
  Place { side, square: Square { row: name[1] - '1', column: name[0] - 'A' } }
}
