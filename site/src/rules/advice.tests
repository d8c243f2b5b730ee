import ./deduce { next_steps }
import ./grade { after_plain_steps }
import ./grid { Motif }
import ./pair { Cloth, Quilt }
import ./samples { first_puzzle }

test "the advice doesn't promise that an overlap fits two charts that were finished apart" {
  puzzle = first_puzzle()
  (pair, cloth) = (puzzle.pair, Cloth { left: puzzle.rival.left, right: puzzle.answer.cloth.right })
  expect not pair.overlaps.any(overlap => pair.is_solved_by(Quilt { cloth, overlap }))
  expect advise(Wedding(:from_album(1)), Board { pair, cloth, open: pair.overlaps }, none)
    == "Every square is sewn. Now cross off the overlaps that don’t fit. If none fits, ask for a hint."
}

fn has_run_out(wedding: Wedding, board: Board, laid: Overlap?) -> Bool {
  advise(wedding, board, laid).starts_with("The plain steps have run out.")
}

// Each motif is put on each empty square, once the plain steps are done. Most are mistakes.
test "a broken ban or count comes before the plain steps' running out, and a hidden mistake doesn't" {
  wedding = Wedding(:from_album(each(6, 9)))
  rest = after_plain_steps(wedding.puzzle.pair)
  var hidden = 0, broken = 0
  for place in rest.pair.places().filter(it => rest.cloth.at(it) is none) {
    for motif in Motif.all {
      var board = copy rest
      board.cloth.put(place, motif)
      is_broken = rest.obstacle(place, motif) is not none
      is_stuck = not next_steps(board).any(it => it is :sew(_, _, _) | :cross_off(_, :clash(_)))
      for laid in [none, board.open.first(), board.open.last()] {
        expect has_run_out(wedding, board, laid) == (is_stuck and not is_broken)
      }

      hidden += Int(is_stuck and not is_broken and wedding.puzzle.answer.cloth.at(place) != motif)
      broken += Int(is_stuck and is_broken)
    }
  }

  expect hidden > 0 and broken > 0
}

test "the advice is the same whether or not the right overlap was crossed off" {
  wedding = Wedding(:from_album(9))
  rest = after_plain_steps(wedding.puzzle.pair)
  for crossed in rest.open {
    expect has_run_out(wedding, Board { ..rest, open: rest.open.filter(it => it != crossed) }, none)
  }
}

test "the plain steps aren't said to have run out once the charts are pinned" {
  wedding = Wedding(:from_album(1))
  joined = after_plain_steps(wedding.puzzle.pair)
  expect plain_steps(joined) == [] and not has_run_out(wedding, joined, joined.pinned())
}
