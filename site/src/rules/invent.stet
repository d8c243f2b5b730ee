// Invents puzzles. It sews a quilt at random, and unpicks squares for as long as deduction can put
// them back. Nothing here needs a proof, since `verify` has the last word.
import random { Rng }
import ./bed { Bed, map_for }
import ./board { Board }
import ./chart { Ban, Chart, Count }
import ./deduce { Step, apply, next_steps }
import ./grade { Grade, after_plain_steps }
import ./grid { Grid, Motif }
import ./pair { Cloth, Overlap, Pair, Side }
import ./puzzle { Puzzle, solve, verify }

// The same arguments always give the same puzzle. With no grade, it may turn out to have any.
pub fn invent(grade: Grade?, bed: Bed, seed: Int) -> Puzzle {
  claim grade is none or result.grade == grade

  var rng = random.stream(seed, Int(bed) + first_stream(grade))

  // This is chosen once, so that overlaps which make puzzles easily aren't the answer more often.
  overlap = rng.choice(map_for(bed)) else panic("every map has overlaps")
  loop {
    if attempt(grade, bed, overlap, edit rng) is some(puzzle) { return puzzle }
  }
}

// Each grade has a stream of random numbers for each bed, so "gentle-cradle-7" isn't "cradle-7".
table first_stream(grade: Grade?) -> Int {
  none            => 0
  some(:gentle)   => 100
  some(:middling) => 200
  some(:tricky)   => 300
}

fn attempt(grade: Grade?, bed: Bed, overlap: Overlap, edit rng: Rng) -> Puzzle? {
  var pair = Pair {
    left: blank_chart(bed, edit rng),
    right: blank_chart(bed, edit rng),
    overlaps: map_for(bed),
  }

  if pair.left.bans.count(ban => pair.right.bans.has(ban)) > bed.bans / 2 { return none }

  cloth = try sew_at_random(pair, overlap, edit rng)
  if not Side.all.all(side => is_varied(pair.chart(side), cloth.grid(side))) { return none }
  counted = rng.sample(Motif.all, 4)
  describe(edit pair.left, cloth.left, counted[..2])
  describe(edit pair.right, cloth.right, counted[2..])
  if solve(pair) is none { return none }

  unpick(edit pair, bed.givens, grade, edit rng)
  if not is_worth_playing(pair) { return none }
  puzzle = try verify(pair)
  if grade is none or puzzle.grade == grade { puzzle } else { none }
}

fn blank_chart(bed: Bed, edit rng: Rng) -> Chart {
  var bans = List<Ban>()
  for i, one in Motif.all {
    for other in Motif.all[i..] { bans.push(Ban { one, other }) }
  }

  while bans.size > bed.bans { _ = bans.remove(rng.below(bans.size)) }
  Chart { width: bed.length, height: bed.length, given: Grid(), bans, counts: [] }
}

// Returns none if the bans leave some square with no motif.
fn sew_at_random(pair: Pair, overlap: Overlap, edit rng: Rng) -> Cloth? {
  var board = Board.start(pair)
  for place in pair.places() {
    motif = try rng.choice(Motif.all.filter(it => board.fits(overlap, place, it)))
    board.cloth.put(place, motif)
    if pair.twin(overlap, place) is some(twin) { board.cloth.put(twin, motif) }
  }

  board.cloth
}

// A chart looks dull if any motif has less than an eighth of it.
fn is_varied(chart: Chart, grid: Grid) -> Bool {
  squares = chart.squares()
  Motif.all.all(motif => 8 * squares.count(square => grid.at(square) == motif) >= squares.size)
}

// Gives the chart every square of a finished grid, and each row's count of the counted motifs.
fn describe(edit chart: Chart, grid: Grid, counted: [Motif]) {
  chart.given = grid
  for row in 0..chart.height {
    for motif in counted {
      chart.counts.push(Count { row, motif, wanted: chart.held(grid, row, motif) })
    }
  }
}

fn unpick(edit pair: Pair, keep: Int, grade: Grade?, edit rng: Rng) {
  var places = pair.places()
  rng.shuffle(edit places)
  for place in places {
    var sparser = pair
    edit chart = if place.side == :left { sparser.left } else { sparser.right }
    chart.given.put(place.square, none)
    givens = chart.squares().count(square => chart.given.at(square) is not none)
    if givens >= keep and can_be_put_back(sparser, grade) { pair = sparser }
  }
}

// Few quilts come out Gentle by chance, so those keep each square that plain steps can't put back.
fn can_be_put_back(pair: Pair, grade: Grade?) -> Bool {
  if grade != :gentle { return solve(pair) is not none }
  board = after_plain_steps(pair)
  board.pinned() is not none and pair.places().all(place => board.cloth.at(place) is not none)
}

// The map has an easy start, but can't be cleared before any sewing, and the solver has to come
// back to a chart that they've left.
fn is_worth_playing(pair: Pair) -> Bool {
  steps = next_steps(Board.start(pair))
  steps.any(step => step is :cross_off(_, :clash(_)))
    and steps.count(step => step is :cross_off(_, _)) < pair.overlaps.size - 1
    and Side.all.all(first => count_trips(pair, first) >= 3)
}

// Counts the spells of sewing, for someone who stays with each chart until they're stuck on it.
fn count_trips(pair: Pair, first: Side) -> Int {
  var board = Board.start(pair), side = first, trips = 1
  loop {
    steps = next_steps(board)
    if steps.is_empty() { return trips }
    here = steps.filter(step => is_made_from(side, step))
    for step in here { apply(edit board, step) }
    if here.is_empty() {
      side = side.other()
      trips += 1
    }
  }
}

fn is_made_from(side: Side, step: Step) -> Bool {
  match step {
    :sew(place, _, _) => place.side == side
    :cross_off(_, _) => true
  }
}
