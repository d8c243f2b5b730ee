test "every seed gives a puzzle of the bed's size" (bed: Bed, seed: Int) {
  set_time_limit(120s)
  pair = invent(bed, seed).pair
  expect pair.places().size == 2 * bed.length * bed.length
  expect pair.left.bans != pair.right.bans
}

test "a seed always gives the same puzzle, and another seed doesn't" {
  expect invent(:single, 7).pair == invent(:single, 7).pair
  expect invent(:single, 7).pair != invent(:single, 8).pair
}

test "every overlap on a map shares a patch of at least two by three" {
  var rng = random.new(1)
  bed = each(Bed.all)
  chart = blank_chart(bed, edit rng)
  for overlap in map_for(bed) {
    (width, height) = Pair { left: chart, right: chart, overlaps: [] }.patch_size(overlap)
    expect width >= 2 and height >= 3
  }
}

expect Bed.all.map(bed => map_for(bed).size) == [6, 10, 15]

// The inventor keeps to the overlap that it drew, so one that made no puzzle would hang it.
test "every overlap on each map is the answer for some seed" {
  set_time_limit(120s)
  bed = each(Bed.all)
  var unseen = map_for(bed)
  for seed in 0..100 {
    if unseen.is_empty() { break }
    answer = invent(bed, seed).answer
    unseen.retain(overlap => overlap != answer.overlap)
  }

  expect unseen == []
}
