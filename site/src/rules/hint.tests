import random
import ./explain { explain }
import ./grid { Motif }
import ./invent { Bed }
import ./wedding { AlbumPage, Wedding }

test "hints lead to the joined quilt from any muddle, and each can be put in words" (
  number: AlbumPage,
  seed: Int,
) {
  set_time_limit(120s)
  play_by_hints(Wedding(:from_album(number)), seed)
}

test "hints lead a new couple to their quilt too" (bed: Bed, couple: u32, seed: Int) {
  set_time_limit(120s)
  play_by_hints(Wedding(:invented(bed, couple)), seed)
}

fn play_by_hints(wedding: Wedding, seed: Int) {
  puzzle = wedding.puzzle
  var work = muddle(puzzle, seed), hints = 0

  // At worst, each square is unpicked once and sewn once.
  most = 2 * puzzle.pair.places().size + puzzle.pair.overlaps.size + work.chalk.size
  while find_hint(puzzle, work) is some(hint) {
    expect not explain(wedding, work.board(puzzle.pair), hint).headline.is_empty()
    follow(edit work, puzzle, hint)
    hints += 1
    expect hints <= most
  }

  expect work.is_finished(puzzle)
}

fn muddle(puzzle: Puzzle, seed: Int) -> Work {
  var rng = random.new(seed), work = Work {}
  for _ in 0..rng.below(60) {
    place = rng.sample(puzzle.pair.places(), 1)[0]
    motif = rng.sample(Motif.all, 1)[0]
    match rng.below(4) {
      0 => _ = work.cross_off(puzzle.pair, rng.sample(puzzle.pair.overlaps, 1)[0])
      1 => work.toggle_chalk(puzzle.pair, place, motif)
      else => work.sew(puzzle.pair, place, motif)
    }
  }

  work
}
