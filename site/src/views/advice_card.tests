import test_tabs { css, open_tab }
import ../playing { cross_off, drawn, sew }

with test_tabs

test "a hint about an overlap lays it out, and changes nothing until it's followed" {
  tab = open_tab("/")
  tab.click("Hint")
  expect tab.is_visible("This overlap lays the heart at Okafor A2 on the star at Hale B3.")
  expect tab.attribute("3 columns, 1 row down", "aria-pressed") == "true"
  expect tab.is_disabled("Undo")
  tab.click("Cross it off for me")
  expect tab.is_visible("3 columns, 1 row down, crossed off") and tab.count(css(".hint")) == 0
}

test "a hint about a square gives its reasons" {
  tab = open_tab("/")
  cross_off(tab, ["3 columns, 1 row down", "2 columns, 1 row down"])
  tab.click("Hint")
  expect tab.texts(css(".hint p")) == [
    "Hale C1 has to be a heart, for its row to reach 2 hearts.",
    "Not at B1: a heart can’t touch the tree at Hale A1.",
  ]
  tab.click("Sew it for me")
  expect drawn(tab, "left") == "T.H. .... TS.. ..MH"
}

test "a hint points out a wrong cross, and then a wrong square" {
  tab = open_tab("/")
  sew(tab, "stars", "left-D1")
  cross_off(tab, ["3 columns, level"])
  tab.click("Hint")
  tab.click("Reopen it for me")
  tab.click("Hint")
  expect tab.is_visible("The quilt can’t be finished with the star at Hale D1.")
  expect tab.attribute(css(".hinted"), "id") == "left-D1"
  tab.click("Unpick it for me")
  expect drawn(tab, "left") == "T... .... TS.. ..MH" and tab.is_visible("6 of 6 still open")
}

test "a hint goes when it's waved away, or when the player moves on" {
  tab = open_tab("/")
  for target in ["Thanks", "2 columns, level", "Hale C1: empty", "Undo"] {
    tab.click("Hint")
    expect tab.count(css(".hint")) == 1
    tab.click(target)
    expect tab.count(css(".hint, .hinted")) == 0
  }
}

test "hints alone join the quilt" {
  tab = open_tab("/")
  while tab.is_visible("Hint") {
    tab.click("Hint")
    tab.click(css(".hint .primary"))
  }

  expect tab.is_visible("Two charts, one quilt")
}
