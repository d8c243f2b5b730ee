import ./pair { Cloth, Quilt }
import ./samples { first_puzzle }

test "the advice doesn't promise that an overlap fits two charts that were finished apart" {
  puzzle = first_puzzle()
  (pair, cloth) = (puzzle.pair, Cloth { left: puzzle.rival.left, right: puzzle.answer.cloth.right })
  expect not pair.overlaps.any(overlap => pair.is_solved_by(Quilt { cloth, overlap }))
  expect advise(Wedding(:from_album(1)), Board { pair, cloth, open: pair.overlaps }, none)
    == "Every square is sewn. Now cross off the overlaps that don’t fit. If none fits, ask for a hint."
}
