import ./chart { Ban, Count }

const low = Overlap { down: 1, across: 1 }
const high = Overlap { down: -1, across: 2 }

const sample = Pair {
  left: Chart {
    width: 3,
    height: 2,
    given: Grid(),
    bans: [Ban { one: :heart, other: :moon }],
    counts: [Count { row: 1, motif: :heart, wanted: 1 }],
  },
  right: Chart { width: 3, height: 3, given: Grid(), bans: [], counts: [] },
  overlaps: [low, high],
}

fn solves(left: Str, right: Str, overlap: Overlap) -> Bool {
  cloth = Cloth { left: Grid.drawn(left), right: Grid.drawn(right) }
  sample.is_solved_by(Quilt { cloth, overlap })
}

test "squares that overlap hold the same motifs" {
  expect solves("TTT TSH", "SHT TTT TTT", low)
  expect not solves("TTT TSH", "SST TTT TTT", low)
  expect solves("TTM HTT", "SSS MSS TSS", high)
  expect not solves("TTM HTT", "MSS TSS SSS", high)
}

test "a family's counts and bans stop at the edge of its own chart" {
  expect solves("TTT TSH", "SHH TTT TTT", low)
  expect solves("TTT TSH", "SHM TMT TTT", low)
  expect not solves("TTT TSS", "SSH TTT TTT", low)
}

test "the overlap has to be on the map" {
  expect not solves("TTT HTT", "TTT TTT TTT", Overlap { down: 0, across: 2 })
}

test "the patch's size counts the squares that have twins" (overlap: Overlap) {
  (width, height) = sample.patch_size(overlap)
  shared = sample.places().count(place => sample.twin(overlap, place) is not none)
  expect shared == 2 * max(width, 0) * max(height, 0)
}

expect sample.patch_size(low) == (2, 1)
expect sample.patch_size(high) == (1, 2)
