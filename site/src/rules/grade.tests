// A slow model of the plain steps, which takes one at a time in a random order. It calls none of
// the solver's code.
import random
import test_tabs { css, open_tab }
import ./advice { advise }
import ./chart { Ban }
import ./grid { Motif }
import ./pair { Cloth, Overlap, Place }
import ./samples { wedding_called }
import ./wedding { Wedding, WeddingId }

type Model { pair: Pair, sewn: Map<Place, Motif>, open: List<Overlap> }

type Move = sew(Place, Motif) | cross_off(Overlap)

// The model is written from these words, so if they change then it has to.
test "the Rules give a player just the steps that the model takes" with test_tabs {
  tab = open_tab("/")
  tab.click("Rules")
  expect tab.texts(css(".plain-steps li")) == [
    "sewing a square where only one motif fits",
    "sewing a motif in a row whose count needs every square that it fits",
    "crossing off an overlap where two motifs clash",
  ]
  expect tab.texts(css(".plain-steps + p")) == [
    "A motif fits a square if the motifs already beside it and its row’s counts allow it, on both charts if they’re pinned there.",
  ]
}

fn Model.row(self, place: Place) -> List<Place> {
  @pair.places().filter(it => it.side == place.side and it.square.row == place.square.row)
}

fn Model.can_hold(self, place: Place, motif: Motif) -> Bool {
  if @sewn.get(place) is some(there) { return there == motif }
  chart = @pair.chart(place.side)
  for beside, other in @sewn {
    (down, across) =
      (beside.square.row - place.square.row, beside.square.column - place.square.column)
    if beside.side != place.side or down * down + across * across != 1 { continue }
    if chart.bans.has(Ban { one: motif, other })
        or chart.bans.has(Ban { one: other, other: motif }) {
      return false
    }
  }

  row = @row(place)
  var spare = row.count(it => not @sewn.has(it))
  for count in chart.counts.filter(it => it.row == place.square.row) {
    owed = count.wanted - row.count(it => @sewn.get(it) == count.motif)
    if count.motif == motif { return owed > 0 }
    spare -= owed
  }

  spare > 0
}

fn Model.must_hold(self, place: Place, motif: Motif) -> Bool {
  if not @can_hold(place, motif) { return false }
  Motif.all.count(it => @can_hold(place, it)) == 1
    or @pair.chart(place.side).counts.any(
      count => count.row == place.square.row
        and count.motif == motif
        and count.wanted == @row(place).count(it => @can_hold(it, motif))
    )
}

fn Model.has_clash(self, overlap: Overlap) -> Bool {
  @sewn.any(
    (left, one) => left.side == :left
      and @sewn.any(
        (right, other) => right.side == :right
          and one != other
          and left.square.row == right.square.row + overlap.down
          and left.square.column == right.square.column + overlap.across
      )
  )
}

fn Model.moves(self) -> List<Move> {
  var moves = @open.filter(it => @has_clash(it)).map(it => Move.cross_off(it))
  for place in @pair.places().filter(it => not @sewn.has(it)) {
    for motif in Motif.all.filter(it => @must_hold(place, it)) { moves.push(:sew(place, motif)) }
  }

  moves
}

fn Model.board(self) -> Board {
  var cloth = Cloth {}
  for place, motif in @sewn { cloth.put(place, motif) }
  Board { pair: @pair, cloth, open: @open }
}

// The model has no pins, since by then the count is settled. All along the way, the advice has to
// agree with it on whether the plain steps have run out.
fn left_open(wedding: Wedding, order: Int) -> List<Overlap> {
  pair = wedding.puzzle.pair
  var model = Model { pair, sewn: Map(), open: pair.overlaps }, rng = random.new(order)
  for place in pair.places() {
    if pair.given().at(place) is some(motif) { model.sewn[place] = motif }
  }

  loop {
    moves = model.moves()
    has_run_out = advise(wedding, model.board(), none).starts_with("The plain steps have run out.")
    expect has_run_out == (moves.is_empty() and model.open.size > 1)
    move = rng.choice(moves) else return model.open
    match move {
      :sew(place, motif) => model.sewn[place] = motif
      :cross_off(overlap) => model.open.retain(it => it != overlap)
    }
  }
}

test "plain steps leave each of these weddings the overlaps that its grade says" {
  (key, open, grade) = each(
    ("1", 1, "Gentle"),
    ("2", 1, "Gentle"),
    ("3", 2, "Middling"),
    ("4", 2, "Middling"),
    ("5", 3, "Middling"),
    ("6", 6, "Tricky"),
    ("7", 1, "Gentle"),
    ("8", 3, "Middling"),
    ("9", 6, "Tricky"),
    ("cradle-7", 1, "Gentle"),
    ("cradle-1", 2, "Middling"),
    ("cradle-21", 3, "Middling"),
    ("cradle-0", 4, "Tricky"),
    ("tricky-cradle-999999", 4, "Tricky"),
    ("double-32", 1, "Gentle"),
  )
  wedding = wedding_called(key)
  puzzle = wedding.puzzle
  expect puzzle.grade.label == grade
  expect after_plain_steps(puzzle.pair).open.size == open and left_open(wedding, 0).size == open
}

test "the grade and the advice are true by the model, in any order of plain steps" (
  id: WeddingId,
  order: Int,
) {
  set_time_limit(120s)
  wedding = Wedding(id)
  puzzle = wedding.puzzle
  (board, open) = (after_plain_steps(puzzle.pair), left_open(wedding, order))
  expect board.open == open
  match puzzle.grade {
    :gentle => expect open == [puzzle.answer.overlap] and board.cloth == puzzle.answer.cloth
    :middling => expect open.size is 2 | 3
    :tricky => expect open.size >= 4
  }
}
