import random
import ./bed { Bed }
import ./explain { explain }
import ./grade { Grade }
import ./grid { Motif }
import ./samples { wedding_called }
import ./wedding { AlbumPage, Wedding }

test "hints lead to the joined quilt from any muddle, and each can be put in words" (
  number: AlbumPage,
  seed: Int,
) {
  set_time_limit(120s)
  play_by_hints(Wedding(:from_album(number)), seed)
}

test "hints lead to a new couple's quilt from any muddle" (
  grade: Grade?,
  bed: Bed,
  couple: u32,
  seed: Int,
) {
  set_time_limit(120s)
  play_by_hints(Wedding(:invented(grade, bed, couple)), seed)
}

fn play_by_hints(wedding: Wedding, seed: Int) {
  puzzle = wedding.puzzle
  var work = muddle(puzzle, seed), hints = 0

  // At worst, each square is unpicked once and sewn once.
  most = 2 * puzzle.pair.places().size + puzzle.pair.overlaps.size + work.chalk.size
  while find_hint(puzzle, work) is some(hint) {
    expect not explain(wedding, work.board(puzzle.pair), hint).headline.is_empty()
    follow(edit work, puzzle, hint)
    hints += 1
    expect hints <= most
  }

  expect work.is_finished(puzzle)
}

// Follows hints from the start, and gives each with the board that it was offered on.
fn hints_for(key: Str) -> List<(Step, Board)> {
  puzzle = wedding_called(key).puzzle
  var work = Work {}, offers = List<(Step, Board)>()
  while find_hint(puzzle, work) is some(:step(step)) {
    offers.push((step, work.board(puzzle.pair)))
    follow(edit work, puzzle, :step(step))
  }

  expect work.is_finished(puzzle)
  offers
}

fn needs_a_rule(step: Step) -> Bool { step is :cross_off(_, flaw) and flaw is not :clash(_) }

test "a Gentle wedding's hints cross off overlaps only for clashes, however long a sewing's reasons" {
  offers = hints_for("double-32")
  expect offers.count(it => it.0 is :cross_off(_, _)) == 14
  expect offers.count(it => it.0 is :cross_off(_, :clash(_))) == 14
}

test "the eighth wedding's hints use up the plain steps before any other" {
  (_, board) = hints_for("8").first_where(it => needs_a_rule(it.0)) else panic("it isn't Gentle")
  expect board.open.size == 3 and board.pair.places().count(it => board.cloth.at(it) is none) == 23
}

test "a link's grade says how many overlaps are open at its first hint that isn't plain" {
  set_time_limit(120s)
  grade = each("gentle", "middling", "tricky")
  offers = hints_for("{grade}-{each("cradle", "single", "double")}-{each(0, 7, 4294967295)}")
  open = offers.first_where(it => needs_a_rule(it.0)).map(it => it.1.open.size)
  match grade {
    "gentle" => expect open is none
    "middling" => expect open is some(2 | 3)
    else => expect open is some(count) and count >= 4
  }
}

fn muddle(puzzle: Puzzle, seed: Int) -> Work {
  var rng = random.new(seed), work = Work {}
  for _ in 0..rng.below(60) {
    place = rng.sample(puzzle.pair.places(), 1)[0]
    motif = rng.sample(Motif.all, 1)[0]
    match rng.below(4) {
      0 => _ = work.cross_off(puzzle.pair, rng.sample(puzzle.pair.overlaps, 1)[0])
      1 => work.toggle_chalk(puzzle.pair, place, motif)
      else => work.sew(puzzle.pair, place, motif)
    }
  }

  work
}
