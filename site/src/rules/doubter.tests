// A doubting player, who reads a hint's words and believes only what they can see on the board.
// They call none of the rules' code, and aren't told the answer or the reason that the solver had.
import random
import ./bed { Bed }
import ./board { Board }
import ./chart { Ban }
import ./deduce { Step, next_steps }
import ./explain { Explanation, explain }
import ./grade { Grade }
import ./grid { Motif, Square }
import ./hint { follow }
import ./pair { Overlap, Place, Side }
import ./samples { hale }
import ./wedding { Wedding }
import ./work { Work }

// `laid` is the overlap that's pinned, or that the hint is about.
type Doubter { wedding: read Wedding, board: read Board, laid: Overlap? }

// An argument that would convince them. Each of `doubts` lists the true sentences that would settle
// it, and `needed` of the doubts have to be settled.
data Argument { headline: Text, focus: List<Place>, doubts: List<List<Text>> = [], needed: Int = 0 }

fn Argument.is_made_by(self, words: Explanation) -> Bool {
  words.headline == @headline
    and words.focus == @focus
    and words.reasons.all(reason => @doubts.any(doubt => doubt.has(reason)))
    and @doubts.count(doubt => words.reasons.any(reason => doubt.has(reason))) >= @needed
}

fn Doubter.family(self, side: Side) -> Text {
  if side == :left { @wedding.left.family } else { @wedding.right.family }
}

fn Doubter.name(self, place: Place) -> Text {
  "{@family(place.side)} {Char(u8(65 + place.square.column))}{place.square.row + 1}"
}

fn Doubter.place_at(self, side: Side, row: Int, column: Int) -> Place? {
  length = @wedding.bed.length
  if not (0 <= row < length and 0 <= column < length) { return none }
  Place { side, square: Square { row, column } }
}

fn Doubter.row(self, side: Side, row: Int) -> List<Place> {
  List.filled_by(@wedding.bed.length, column => Place { side, square: Square { row, column } })
}

fn Doubter.twin(self, place: Place) -> Place? {
  laid = try @laid
  (row, column) = (place.square.row, place.square.column)
  match place.side {
    :left => @place_at(:right, row - laid.down, column - laid.across)
    :right => @place_at(:left, row + laid.down, column + laid.across)
  }
}

fn Doubter.held(self, side: Side, row: Int, motif: Motif?) -> Int {
  @row(side, row).count(place => @board.cloth.at(place) == motif)
}

// All that a square's own family could truly say against a motif there.
fn Doubter.own_objections(self, place: Place, motif: Motif) -> List<Text> {
  (side, row) = (place.side, place.square.row)
  chart = @board.pair.chart(side)
  var found = List<Text>()
  for (down, across) in [(-1, 0), (1, 0), (0, -1), (0, 1)] {
    beside = @place_at(side, row + down, place.square.column + across) else continue
    other = @board.cloth.at(beside) else continue
    if chart.bans.has(Ban { one: motif, other })
        or chart.bans.has(Ban { one: other, other: motif }) {
      found.push("a {motif.name} can’t touch the {other.name} at {@name(beside)}")
    }
  }

  row_name = "{@family(side)} row {row + 1}"
  var owed_to_others = 0
  for count in chart.counts.filter(it => it.row == row) {
    owed = count.wanted - @held(side, row, count.motif)
    if count.motif != motif {
      owed_to_others += owed
    } else if owed == 0 {
      found.push(
        "{row_name} takes {if count.wanted == 0 { "no" } else { "no more" }} {motif.name}s"
      )
    }
  }

  if owed_to_others == @held(side, row, none) {
    found.push("{row_name} needs all its gaps to meet its counts")
  }

  found
}

fn Doubter.objections(self, place: Place, motif: Motif) -> List<Text> {
  own = @own_objections(place, motif)
  twin = @twin(place) else return own
  match @board.cloth.at(twin) {
    none => own + @own_objections(twin, motif).map(it => "it’s also {@name(twin)}, and {it}")
    some(there) if there != motif => own + ["the {there.name} at {@name(twin)} lies there"]
    else => own
  }
}

fn Doubter.other_motifs(self, place: Place, motifs: [Motif]) -> List<List<Text>> {
  motifs.map(motif => @objections(place, motif).map(it => "Not a {motif.name}: {it}."))
}

fn Doubter.other_gaps(self, places: [Place], motif: Motif) -> List<List<Text>> {
  places.filter(place => @board.cloth.at(place) is none).map(place => {
    square = @name(place).replace("{@family(place.side)} ", "")
    @objections(place, motif).map(it => "Not at {square}: {it}.")
  })
}

fn amount(count: Int, motif: Motif) -> Text {
  match count {
    0 => "no {motif.name}s"
    1 => "1 {motif.name}"
    else => "{count} {motif.name}s"
  }
}

fn Doubter.arguments_to_sew(self, place: Place, motif: Motif) -> List<Argument> {
  (side, row) = (place.side, place.square.row)
  verdict = "{@name(place)} has to be a {motif.name}"
  others = @other_motifs(place, Motif.all.filter(it => it != motif))
  var found: List<Argument> = [
    Argument { headline: "{verdict}.", focus: [place], doubts: others, needed: 3 },
  ]
  for count in @board.pair.chart(side).counts.filter(it => it.row == row and it.motif == motif) {
    found.push(Argument {
      headline: "{verdict}, for its row to reach {amount(count.wanted, motif)}.",
      focus: [place],
      doubts: @other_gaps(@row(side, row).filter(it => it != place), motif),
      needed: @held(side, row, none) + @held(side, row, motif) - count.wanted,
    })
  }

  found
}

fn Doubter.argument_against_square(self, place: Place) -> Argument? {
  twin = try @twin(place)
  (here, there) = (@name(place), @name(twin))
  focus: List<Place> = [place, twin]
  match (@board.cloth.at(place), @board.cloth.at(twin)) {
    (some(one), some(other)) if one != other => Argument {
      headline: "This overlap lays the {other.name} at {there} on the {one.name} at {here}.",
      focus,
    }
    (some(motif), none) => Argument {
      headline: "This overlap would carry the {motif.name} at {here} to {there}.",
      focus,
      doubts: [@own_objections(twin, motif).map(it => "But {it}.")],
      needed: 1,
    }
    (none, none) => Argument {
      headline: "This overlap lays {there} on {here}, and no motif suits both.",
      focus,
      doubts: @other_motifs(place, Motif.all),
      needed: 4,
    }
    else => none
  }
}

fn Doubter.arguments_against_rows(self, side: Side) -> List<Argument> {
  var found = List<Argument>()
  for count in @board.pair.chart(side).counts {
    (row, motif) = (count.row, count.motif)
    (row_name, wanted) = ("{@family(side)} row {row + 1}", amount(count.wanted, motif))
    focus = @row(side, row)
    carried = focus.count(
      place => @board.cloth.at(place) is none
        and @twin(place) is some(twin)
        and @board.cloth.at(twin) == motif
    )
    total = @held(side, row, motif) + carried
    if total > count.wanted {
      headline = "{row_name} takes {wanted}, but this overlap would give it {total}."
      found.push(Argument { headline, focus })
    }

    found.push(Argument {
      headline: "This overlap would leave {row_name} no room for {wanted}.",
      focus,
      doubts: @other_gaps(focus, motif),
      needed: @held(side, row, none) + @held(side, row, motif) - count.wanted + 1,
    })
  }

  found
}

fn is_believed(wedding: Wedding, board: Board, step: Step, words: Explanation) -> Bool {
  arguments = match step {
    :sew(place, motif, _) => {
      laid = if board.open.size == 1 { board.open.first() } else { none }
      Doubter { wedding, board, laid }.arguments_to_sew(place, motif)
    }
    :cross_off(overlap, _) => {
      doubter = Doubter { wedding, board, laid: overlap }
      board.pair.places().filter_map(place => doubter.argument_against_square(place))
        + Side.all.flat_map(side => doubter.arguments_against_rows(side))
    }
  }

  arguments.any(argument => argument.is_made_by(words))
}

// Plays in a random order, reads every step that could be offered on the way, and returns all that
// was said. Crossing off is put off at times, since the rarer flaws show on fuller charts.
fn read_every_step(wedding: Wedding, seed: Int) -> Text {
  var rng = random.new(seed), work = Work {}, said = ""
  sews_first = rng.below(2) == 0
  loop {
    board = work.board(wedding.puzzle.pair)
    var steps = next_steps(board)
    for step in steps {
      words = explain(wedding, board, :step(step))
      expect is_believed(wedding, board, step, words)
      said.add("{words.headline} {words.reasons.join(" ")}\n")
    }

    rng.shuffle(edit steps)
    next = steps.min_by(step => sews_first and step is :cross_off(_, _)) else return said
    follow(edit work, wedding.puzzle, :step(next))
  }
}

test "every step of the album is believed, and between them they give every kind of reason" {
  set_time_limit(120s)
  var said = ""
  for number in 1..=9 {
    for seed in 0..4 {
      said.add(read_every_step(Wedding(:from_album(number)), seed))
    }
  }

  kinds = [
    "Not a heart: ",
    "for its row to reach",
    "This overlap lays the",
    "would carry",
    "no motif suits both",
    "would give it",
    "no room for",
    "can’t touch",
    "lies there",
    "it’s also",
    "takes no hearts.",
    "takes no more",
    "needs all its gaps",
  ]
  expect kinds.filter(kind => not said.contains(kind)) == []
}

test "every step of a new couple's is believed" (grade: Grade?, bed: Bed, couple: u32, seed: Int) {
  set_time_limit(120s)
  expect not read_every_step(Wedding(:invented(grade, bed, couple)), seed).is_empty()
}

test "a hint isn't believed with a reason missing, or with one that's false" {
  wedding = Wedding(:from_album(1))
  board = Board.start(wedding.puzzle.pair)
  step = Step.sew(hale("B1"), :star, :nothing_else_fits)
  words = explain(wedding, board, :step(step))
  expect is_believed(wedding, board, step, words)
  short = Explanation { ..words, reasons: words.reasons[1..] }
  expect not is_believed(wedding, board, step, short)
  untrue = Explanation {
    ..words,
    reasons: words.reasons + ["Not a heart: Hale row 1 takes no more hearts."],
  }

  expect not is_believed(wedding, board, step, untrue)
}
