// A slow model of the plain steps, which takes one at a time in a random order. It calls none of
// the solver's code.
import random
import ./chart { Ban }
import ./grid { Motif }
import ./pair { Overlap, Place }
import ./wedding { Wedding, WeddingId }

type Model { pair: Pair, sewn: Map<Place, Motif>, open: List<Overlap> }

type Move = sew(Place, Motif) | cross_off(Overlap)

fn Model.row(self, place: Place) -> List<Place> {
  @pair.places().filter(it => it.side == place.side and it.square.row == place.square.row)
}

fn Model.can_hold(self, place: Place, motif: Motif) -> Bool {
  if @sewn.get(place) is some(there) { return there == motif }
  chart = @pair.chart(place.side)
  for beside, other in @sewn {
    (down, across) =
      (beside.square.row - place.square.row, beside.square.column - place.square.column)
    if beside.side != place.side or down * down + across * across != 1 { continue }
    if chart.bans.has(Ban { one: motif, other })
        or chart.bans.has(Ban { one: other, other: motif }) {
      return false
    }
  }

  row = @row(place)
  var spare = row.count(it => not @sewn.has(it))
  for tally in chart.tallies.filter(it => it.row == place.square.row) {
    owed = tally.count - row.count(it => @sewn.get(it) == tally.motif)
    if tally.motif == motif { return owed > 0 }
    spare -= owed
  }

  spare > 0
}

fn Model.must_hold(self, place: Place, motif: Motif) -> Bool {
  if not @can_hold(place, motif) { return false }
  Motif.all.count(it => @can_hold(place, it)) == 1
    or @pair.chart(place.side).tallies.any(
      tally => tally.row == place.square.row
        and tally.motif == motif
        and tally.count == @row(place).count(it => @can_hold(it, motif))
    )
}

fn Model.has_clash(self, overlap: Overlap) -> Bool {
  @sewn.any(
    (left, one) => left.side == :left
      and @sewn.any(
        (right, other) => right.side == :right
          and one != other
          and left.square.row == right.square.row + overlap.down
          and left.square.column == right.square.column + overlap.across
      )
  )
}

fn Model.moves(self) -> List<Move> {
  var moves = @open.filter(it => @has_clash(it)).map(it => Move.cross_off(it))
  for place in @pair.places().filter(it => not @sewn.has(it)) {
    for motif in Motif.all.filter(it => @must_hold(place, it)) { moves.push(:sew(place, motif)) }
  }

  moves
}

// The model has no pins, since by then the count is settled.
fn left_open(pair: Pair, order: Int) -> List<Overlap> {
  var model = Model { pair, sewn: Map(), open: pair.overlaps }, rng = random.new(order)
  for place in pair.places() {
    if pair.given().at(place) is some(motif) { model.sewn[place] = motif }
  }

  while rng.choice(model.moves()) is some(move) {
    match move {
      :sew(place, motif) => model.sewn[place] = motif
      :cross_off(overlap) => model.open.retain(it => it != overlap)
    }
  }

  model.open
}

test "plain steps leave each of these weddings the overlaps that its grade says" {
  (key, open, grade) = each(
    ("1", 1, "Gentle"),
    ("2", 1, "Gentle"),
    ("3", 2, "Middling"),
    ("4", 2, "Middling"),
    ("5", 3, "Middling"),
    ("6", 6, "Tricky"),
    ("7", 1, "Gentle"),
    ("8", 3, "Middling"),
    ("9", 6, "Tricky"),
    ("cradle-7", 1, "Gentle"),
    ("cradle-1", 2, "Middling"),
    ("cradle-21", 3, "Middling"),
    ("cradle-0", 4, "Tricky"),
    ("double-32", 1, "Gentle"),
  )
  puzzle = Wedding(WeddingId.parse(key) else panic("no such wedding")).puzzle
  expect puzzle.grade.label == grade
  expect after_plain_steps(puzzle.pair).open.size == open and left_open(puzzle.pair, 0).size == open
}

test "a grade is true by the model, in any order of plain steps" (id: WeddingId, order: Int) {
  set_time_limit(120s)
  puzzle = Wedding(id).puzzle
  (board, open) = (after_plain_steps(puzzle.pair), left_open(puzzle.pair, order))
  expect board.open == open
  match puzzle.grade {
    :gentle => expect open == [puzzle.answer.overlap] and board.cloth == puzzle.answer.cloth
    :middling => expect open.size is 2 | 3
    :tricky => expect open.size >= 4
  }
}
