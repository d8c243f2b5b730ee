import random
import ./explain { explain }
import ./grid { Motif }
import ./wedding { AlbumPage, Wedding }

test "hints lead to the joined quilt from any muddle, and each can be put in words" (
  number: AlbumPage,
  seed: Int,
) {
  set_time_limit(120s)
  wedding = Wedding(:from_album(number))
  puzzle = wedding.puzzle
  var work = muddle(puzzle, seed), hints = 0
  while find_hint(puzzle, work) is some(hint) {
    expect not explain(wedding, work.board(puzzle.pair), hint).headline.is_empty()
    follow(edit work, puzzle.pair, hint)
    hints += 1

    // At worst, each square is unpicked once and sewn once.
    expect hints <= 2 * puzzle.pair.places().size + puzzle.pair.overlaps.size
  }

  expect work.is_finished(puzzle)
}

fn muddle(puzzle: Puzzle, seed: Int) -> Work {
  var rng = random.new(seed), work = Work {}
  for _ in 0..rng.below(60) {
    if rng.chance(0.3) {
      _ = work.cross_off(puzzle.pair, rng.sample(puzzle.pair.overlaps, 1)[0])
    } else {
      work.sew(puzzle.pair, rng.sample(puzzle.pair.places(), 1)[0], rng.choice(Motif.all))
    }
  }

  work
}
