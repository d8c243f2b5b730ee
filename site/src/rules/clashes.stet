// The move "Cross off clashes", which crosses off every open overlap where two motifs clash.
import ./faults { first_fault, shows_fault }
import ./grid { Square }
import ./pair { Overlap, Pair, Place, Quilt, is_solution }
import ./work { Work }

// The overlaps that a press would cross off. The button is disabled if there are none.
pub fn to_cross_off(work: Work, pair: Pair) -> List<Overlap> {
  spec open = work.open(pair)
  spec is_marked = shows_fault(work.board(pair))

  // Each of them is open, and has a clash.
  claim every overlap in result { open.has(overlap) and lays_a_clash(work, pair, overlap) }

  // They're never all that's left of the map.
  claim open.is_empty() or any overlap in open { not result.has(overlap) }

  // There are none while a ban or a count is marked as broken.
  claim if is_marked { result.is_empty() }

  // Otherwise, an overlap that clashes is kept only if every other goes.
  claim every kept in open {
    if not is_marked and lays_a_clash(work, pair, kept) and not result.has(kept) {
      every other in open { other == kept or result.has(other) }
    }
  }

  board = work.board(pair)
  if first_fault(board) is not none { return [] }
  prove every overlap: Overlap {
    board.open.size == 1
      or pair.has_clash(board.cloth, overlap) == lays_a_clash(work, pair, overlap)
  } by {
    board_shows_clashes(work, pair, overlap)
  }

  clashing = board.open.filter(overlap => pair.has_clash(board.cloth, overlap))
  if board.open.any(overlap => not clashing.has(overlap)) { return clashing }

  // They all clash, but one has to stay. If only the sewing is against it, it may yet be right.
  spared = clashing.min_by(overlap => pair.has_clash(pair.given(), overlap))
  clashing.filter(overlap => spared != overlap)
}

pub fn cross_off(edit work: Work, pair: Pair) {
  spec was_open = (old work).open(pair)

  // It leaves the sewing and the chalk alone, and reopens nothing.
  claim identical(work, Work { ..old work, crossed: work.crossed })
  claim every overlap in (old work).crossed { work.crossed.has(overlap) }

  // A mistake that's marked never costs an overlap, since a press then changes nothing.
  spec is_marked = shows_fault((old work).board(pair))
  claim if is_marked { identical(work, old work) }

  // Only open overlaps that clash are crossed off. With nothing marked, all of those are, unless
  // one is the last. That's so whatever the answer is, so it gives away no other mistake.
  claim every overlap in work.crossed {
    (old work).crossed.has(overlap) or (was_open.has(overlap) and lays_a_clash(work, pair, overlap))
  }

  claim every overlap in work.open(pair) {
    if not is_marked and lays_a_clash(work, pair, overlap) {
      every other in was_open { other == overlap or work.crossed.has(other) }
    }
  }

  // The last overlap stays open.
  claim work.open(pair).is_empty() == was_open.is_empty()

  // The button is disabled exactly when a press would do nothing.
  claim identical(work, old work) == to_cross_off(old work, pair).is_empty()

  // It can't cost the right overlap unless a square was sewn wrongly.
  claim every quilt: Quilt {
    if is_solution(pair, quilt)
        and is_sewn_rightly(work, pair, quilt)
        and was_open.has(quilt.overlap) {
      not work.crossed.has(quilt.overlap)
    }
  } by {
    right_overlap_has_no_clash(old work, pair, quilt)
  }

  work.crossed.append(to_cross_off(work, pair))
}

// Whether the overlap lays two different motifs on each other, each given or sewn on its own chart.
spec fn lays_a_clash(work: Work, pair: Pair, overlap: Overlap) -> Bool {
  any a: Square, b: Square {
    pair.left.has(a)
      and pair.right.has(b)
      and a.row == b.row + overlap.down
      and a.column == b.column + overlap.across
      and work.own(pair, Place { side: :left, square: a }) is some(one)
      and work.own(pair, Place { side: :right, square: b }) is some(other)
      and one != other
  }
}

spec fn is_sewn_rightly(work: Work, pair: Pair, quilt: Quilt) -> Bool {
  every place: Place {
    if pair.has(place) {
      work.sewn.at(place) is none or work.sewn.at(place) == quilt.cloth.at(place)
    }
  }
}

proof fn right_overlap_has_no_clash(work: Work, pair: Pair, quilt: Quilt) {
  claim if is_solution(pair, quilt) and is_sewn_rightly(work, pair, quilt) {
    not lays_a_clash(work, pair, quilt.overlap)
  }
}

// Until the charts are pinned, the board shows just what was given or sewn on each.
proof fn board_shows_clashes(work: Work, pair: Pair, overlap: Overlap) {
  claim if work.open(pair).size != 1 {
    pair.has_clash(work.board(pair).cloth, overlap) == lays_a_clash(work, pair, overlap)
  }
}
