import test_tabs { css, open_tab }
import ./playing { block_in, drawn, sew }

with test_tabs

test "the first wedding shows each family's squares, counts and bans" {
  tab = open_tab("/")
  expect tab.texts(css("h1")) == ["Ada & Tunde"]
  expect drawn(tab, "left") == "T... .... TS.. ..MH"
  expect drawn(tab, "right") == "S... H..H .M.. ...T"
  expect tab.texts(css(".side-left .tally")).join("") == "02111012"
  expect tab.texts(css(".side-right .tally")).join("") == "11010210"
  expect block_in(tab, ".side-left .tallies > :first-child > :last-child") == "H"
  expect tab.texts(css(".side-right .ban")) == [
    "A star never touches another star",
    "A star never touches a tree",
    "A tree never touches a moon",
  ]
  expect [2, 3].map(n => block_in(tab, ".side-right .ban:last-child > :nth-child({n})"))
    == ["T", "M"]
}

test "a square is sewn, sewn over, and unpicked in either way" {
  tab = open_tab("/")
  sew(tab, "hearts", "left-C1 left-D1 right-B1")
  sew(tab, "moons", "left-D1")
  expect drawn(tab, "left") == "T.HM .... TS.. ..MH"
  sew(tab, "moons", "left-D1")
  tab.click("Unpick")
  tab.click("Hale C1: heart")
  expect drawn(tab, "left") == "T... .... TS.. ..MH"
  expect drawn(tab, "right") == "SH.. H..H .M.. ...T"
}

test "a family's own squares can't be changed" {
  tab = open_tab("/")
  sew(tab, "moons", "left-A1 left-C4")
  expect drawn(tab, "left") == "T... .... TS.. ..MH"
}

test "the rules open and close" {
  tab = open_tab("/")
  tab.click("Rules")
  expect tab.is_visible("How to join two quilts")
  tab.click("Thread the needle")
  expect not tab.is_visible("How to join two quilts")
}

test "the largest charts fit a phone and a tablet" {
  tab = open_tab("/?wedding=9")
  for width in [340, 390, 768, 1000] {
    tab.resize(width, 800)
    expect not tab.overflows_horizontally(css("html"))
    expect tab.bounding_box(css("#right-F6")).width >= 32.0
  }
}

test "no run of random presses breaks the page" {
  set_time_limit(120s)
  tab = open_tab("/?wedding={each(1, 5, 8)}")
  tab.run_random_steps(50)
  expect tab.is_visible("Two Quilts, One Wedding")
}
