import test_tabs { BrowserTab, css, open_tab }
import ../playing { advice, middle, pin_rightly, sew }

with test_tabs

fn standing_of(tab: BrowserTab, side: Str, label: Str) -> Text? {
  tab.attribute(css(".side-{side} [aria-label='{label}']"), "data-standing")
}

test "a broken ban is marked on its seam, until it's mended" {
  tab = open_tab("/")
  sew(tab, "moons", "left-B1")
  expect advice(tab) == "The Hale family won’t let the tree at Hale A1 touch the moon at Hale B1."
  mark = tab.bounding_box(css(".bad-seam"))
  square = tab.bounding_box(css("#left-B1"))
  expect (mark.x + mark.width / 2.0 - square.x).abs() < 1.0
  expect (mark.y + mark.height / 2.0 - (square.y + square.height / 2.0)).abs() < 1.0
  sew(tab, "stars", "left-B1")
  expect tab.count(css(".bad-seam")) == 0
}

test "each family is held to its own bans" {
  tab = open_tab("/")
  sew(tab, "stars", "left-B2")
  sew(tab, "hearts", "right-C4")
  expect tab.count(css(".bad-seam")) == 0
  sew(tab, "hearts", "left-A2")
  expect tab.count(css(".side-left .bad-seam")) == 2
}

test "a count shows whether it's met, exceeded or out of reach" {
  tab = open_tab("/")
  sew(tab, "hearts", "left-C1")
  expect standing_of(tab, "left", "Row 1 takes 2 hearts") == "unmet"
  sew(tab, "stars", "left-B1")
  expect standing_of(tab, "left", "Row 1 takes 2 hearts") == "unmet"
  sew(tab, "stars", "left-D1")
  expect advice(tab) == "Hale row 1 takes 2 hearts, and has run out of room."
  sew(tab, "hearts", "left-D1")
  expect standing_of(tab, "left", "Row 1 takes 2 hearts") == "met"
  sew(tab, "hearts", "left-D3")
  expect advice(tab) == "Hale row 3 takes no hearts, and has too many."
}

test "a row's count stops at the edge of its own chart" {
  tab = open_tab("/")
  pin_rightly(tab)
  sew(tab, "hearts", "right-D3")
  expect standing_of(tab, "left", "Row 3 takes no hearts") == "met"
  sew(tab, "hearts", "right-C3")
  expect standing_of(tab, "left", "Row 3 takes no hearts") == "too_many"
  expect standing_of(tab, "right", "Row 3 takes no trees") == "met"
  expect standing_of(tab, "right", "Row 3 takes 2 stars") == "out_of_room"
}

test "each square lies by the family, letter, number and counts that a hint names it by" {
  tab = open_tab("/?wedding=4")
  expect tab.texts(css(".chart h2")) == ["The Berg chart", "The Haddad chart"]
  expect tab.texts(css(".letters span")).join("") == "ABCDEABCDE"
  expect tab.texts(css(".numbers span")).join("") == "1234512345"
  for (side, name, column, row) in [("left", "E2", 5, 2), ("right", "B5", 2, 5)] {
    (x, y) = middle(tab, "#{side}-{name}")
    expect (middle(tab, ".side-{side} .letters > :nth-child({column})").0 - x).abs() < 1.0
    expect (middle(tab, ".side-{side} .numbers > :nth-child({row})").1 - y).abs() < 1.0
    expect (middle(tab, ".side-{side} .counts > :nth-child({row})").1 - y).abs() < 1.0
  }
}

test "a ban that's broken down a column of the right chart is marked there" {
  tab = open_tab("/")
  sew(tab, "moons", "right-D3")
  expect advice(tab)
    == "The Okafor family won’t let the moon at Okafor D3 touch the tree at Okafor D4."
  (x, y) = middle(tab, ".bad-seam")
  expect (x - middle(tab, "#right-D4").0).abs() < 1.0
  expect (y - tab.bounding_box(css("#right-D4")).y).abs() < 1.0
}

test "a count and a ban each have a tip that says it in words" {
  tab = open_tab("/")
  expect tab.attribute(css(".side-left .counts > :first-child > :last-child"), "data-tip")
    == "Row 1 takes 2 hearts"
  expect tab.attribute(css(".side-left .ban:first-child"), "data-tip")
    == "A heart never touches a tree"
}
