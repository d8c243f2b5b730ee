import test_tabs { css, open_tab }
import ../playing { block_in }

with test_tabs

// Other tests know a block by its `data-motif`, so this one ties that to the picture.
test "each fabric shows its own motif's block" {
  tab = open_tab("/")
  buttons = ["hearts", "stars", "trees", "moons"].map(it => "[aria-label='Choose {it}']")
  expect buttons.map(button => block_in(tab, button)) == ["H", "S", "T", "M"]
  (pink, gold, green, navy) = ("#f7d9cd", "#dfa231", "#cfe0b9", "#2c3d6e")
  expect buttons.map(button => tab.attribute(css("{button} rect:first-child"), "fill") else "")
    == [pink, gold, green, navy]
}
