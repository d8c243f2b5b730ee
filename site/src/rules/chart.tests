const sample = Chart {
  width: 3,
  height: 2,
  given: Grid.drawn("H.. ..."),
  bans: [Ban { one: :heart, other: :moon }, Ban { one: :star, other: :star }],
  counts: [Count { row: 1, motif: :tree, wanted: 2 }],
}

fn completes(picture: Str) -> Bool { sample.is_completed_by(Grid.drawn(picture)) }

test "motifs that are kept apart may still meet at a corner" { expect completes("HSM TMT") }

test "a completion has no gaps, and keeps what was given" {
  expect not completes("HS. TMT")
  expect not completes("TSM TMT")
}

test "a ban holds across and down, in either order" {
  expect not completes("HMS TMT")
  expect not completes("HSM TTH")
  expect not completes("HSS TMT")
}

test "a row with too few or too many of a counted motif isn't a completion" {
  expect not completes("HSM TMM")
  expect not completes("HSM TTT")
}

test "squares beyond the chart's edge are neither counted nor touched" {
  expect completes("HSMH TMTT")
  expect not completes("HSM. TMMT")
}

expect Square { row: 2, column: 1 }.name() == "B3"
