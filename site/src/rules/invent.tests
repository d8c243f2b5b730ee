test "every seed gives a puzzle of the bed's size, and of any grade that was asked for" (
  grade: Grade?,
  bed: Bed,
  seed: Int,
) {
  set_time_limit(120s)
  puzzle = invent(grade, bed, seed)
  pair = puzzle.pair
  expect grade is none or puzzle.grade == grade
  expect pair.places().size == 2 * bed.length * bed.length
  expect pair.left.bans != pair.right.bans
}

test "a seed always gives the same puzzle, and another seed doesn't" {
  expect invent(none, :single, 7).pair == invent(none, :single, 7).pair
  expect invent(none, :single, 7).pair != invent(none, :single, 8).pair
}

test "every overlap on a map shares a patch of at least two by three" {
  var rng = random.new(1)
  bed = each(Bed.all)
  chart = blank_chart(bed, edit rng)
  for overlap in map_for(bed) {
    (width, height) = Pair { left: chart, right: chart, overlaps: [] }.patch_size(overlap)
    expect width >= 2 and height >= 3
  }
}

// The inventor keeps to the overlap that it drew, so one that made no puzzle would hang it.
test "every overlap on each map is the answer for some seed" {
  set_time_limit(120s)
  bed = each(Bed.all)
  var unseen = map_for(bed)
  for seed in 0..100 {
    if unseen.is_empty() { break }
    answer = invent(none, bed, seed).answer
    unseen.retain(overlap => overlap != answer.overlap)
  }

  expect unseen == []
}

// This looks ahead at each seed's draw, so as to invent just one puzzle for each overlap.
test "at every grade, every overlap on each map is the answer for some seed" {
  set_time_limit(120s)
  (grade, bed) = (each(Grade.all), each(Bed.all))
  for overlap in map_for(bed) {
    seed = List.filled_by(200, it => it).first_where(it => {
      var rng = random.stream(it, Int(bed) + first_stream(grade))
      rng.choice(map_for(bed)) == overlap
    })

    expect invent(grade, bed, seed else panic("no seed draws it")).answer.overlap == overlap
  }
}

test "one number gives another puzzle at each grade, even at the grade that its older link has" {
  pairs = [none, some(Grade.gentle), some(Grade.tricky)].map(it => invent(it, :cradle, 7).pair)
  expect pairs[0] != pairs[1] and pairs[0] != pairs[2] and pairs[1] != pairs[2]
}
