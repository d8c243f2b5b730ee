import test_tabs { BrowserTab, css, open_tab, role }
import ../playing {
  advice, cross_off, drawn, finish_by_hints, follow_hint, follow_plain_hints, nearly_finish,
  pin_rightly, sew,
}

with test_tabs

test "a hint about an overlap lays it out, and changes nothing until it's followed" {
  tab = open_tab("/")
  tab.click("Hint")
  expect tab.is_visible("This overlap lays the heart at Okafor A2 on the star at Hale B3.")
  expect tab.has_text(role(:status), "This overlap lays")
  expect tab.attribute("3 columns, 1 row down", "aria-pressed") == "true"
  expect tab.is_disabled("Undo")
  tab.click("Cross it off for me")
  expect tab.is_visible("3 columns, 1 row down, crossed off") and tab.count(css(".hint")) == 0
}

test "a hint about a square gives its reasons" {
  tab = open_tab("/")
  cross_off(tab, ["3 columns, 1 row down", "2 columns, 1 row down"])
  tab.click("Hint")
  expect tab.texts(css(".hint p")) == [
    "Hale C1 has to be a heart, for its row to reach 2 hearts.",
    "Not at B1: a heart can’t touch the tree at Hale A1.",
  ]
  tab.click("Sew it for me")
  expect drawn(tab, "left") == "T.H. .... TS.. ..MH"
}

test "a hint points out a wrong cross, and then a wrong square" {
  tab = open_tab("/")
  sew(tab, "stars", "left-D1")
  cross_off(tab, ["3 columns, level"])
  tab.click("Hint")
  tab.click("Reopen it for me")
  tab.click("Hint")
  expect tab.is_visible("The quilt can’t be finished with the star at Hale D1.")
  expect tab.attribute(css(".hinted"), "id") == "left-D1"
  tab.click("Unpick it for me")
  expect drawn(tab, "left") == "T... .... TS.. ..MH" and tab.is_visible("6 of 6 still open")
}

test "a hint goes when it's waved away, or when the player moves on" {
  tab = open_tab("/")
  for target in ["Thanks", "2 columns, level", "Hale C1: empty", "Undo"] {
    tab.click("Hint")
    expect tab.count(css(".hint")) == 1
    tab.click(target)
    expect tab.count(css(".hint, .hinted")) == 0
  }
}

test "hints alone join the quilt" {
  tab = open_tab("/")
  finish_by_hints(tab)
  expect tab.is_visible("Two charts, one quilt")
}

test "a hint lights up both squares of a clash" {
  tab = open_tab("/")
  tab.click("Hint")
  expect tab.count(css(".hinted")) == 2 and tab.count(css("#left-B3.hinted, #right-A2.hinted")) == 2
}

test "a hint about a square puts away the overlap that was being tried" {
  tab = open_tab("/")
  cross_off(tab, ["3 columns, 1 row down", "2 columns, 1 row down"])
  tab.click("2 columns, level")
  expect tab.count(css(".patch")) == 2
  tab.click("Hint")
  expect tab.is_visible("Sew it for me") and tab.count(css(".patch")) == 0
}

test "a hint shows every one of its reasons" {
  tab = open_tab("/")
  nearly_finish(tab)
  tab.click("Hint")
  expect tab.texts(css(".hint p")) == [
    "Hale A4 has to be a star.",
    "Not a heart: a heart can’t touch the tree at Hale A3.",
    "Not a tree: a tree can’t touch the tree at Hale A3.",
    "Not a moon: a moon can’t touch the tree at Hale A3.",
  ]
}

test "the advice follows the map, from the first try to the pins" {
  tab = open_tab("/")
  expect advice(tab).starts_with("Neither chart can be solved alone")
  tab.click("2 columns, level")
  expect advice(tab).starts_with("No clash yet.")
  tab.click("Cross it off")
  expect advice(tab).starts_with("Pick an overlap on the map")
  tab.click("Undo")
  pin_rightly(tab)
  expect advice(tab).starts_with("Pinned!")
}

test "a clash under the pins says how to get out of it" {
  tab = open_tab("/")
  sew(tab, "stars", "left-B2")
  pin_rightly(tab)
  expect advice(tab)
    == "This overlap lays the heart at Okafor A2 on the star at Hale B2. Unpick a square, or reopen an overlap."
}

test "unpicking the wrong side of a pinned clash leaves the right side sewn" {
  tab = open_tab("/")
  sew(tab, "stars", "left-C1")
  sew(tab, "hearts", "right-B1")
  pin_rightly(tab)
  for target in each(["Hint", "Unpick it for me"], ["Unpick", css("#left-C1")]) {
    tab.click(target)
  }

  expect tab.is_visible("Okafor B1: heart") and tab.is_visible("Hale C1: heart")
}

test "where both sides of a pinned clash are wrong, hints unpick one and then the other" {
  tab = open_tab("/")
  sew(tab, "stars", "left-C1")
  sew(tab, "moons", "right-B1")
  pin_rightly(tab)
  tab.click("Hint")
  expect tab.is_visible("The quilt can’t be finished with the star at Hale C1.")
  tab.click("Unpick it for me")
  expect tab.is_visible("Hale C1: moon") and tab.is_visible("Okafor B1: moon")
  tab.click("Hint")
  expect tab.is_visible("The quilt can’t be finished with the moon at Hale C1.")
  tab.click("Unpick it for me")
  expect tab.is_visible("Hale C1: empty") and tab.is_visible("Okafor B1: empty")
}

test "a clash with the player's own square isn't called proof against an overlap" {
  tab = open_tab("/")
  sew(tab, "stars", "left-B2")
  tab.click("3 columns, level")
  expect advice(tab)
    == "This overlap lays the heart at Okafor A2 on the star at Hale B2. If your sewing is right, cross it off."
}

test "a clash between given squares is named before one with the player's own" {
  tab = open_tab("/")
  sew(tab, "trees", "left-C2")
  sew(tab, "hearts", "right-B1")
  tab.click("3 columns, 1 row down")
  expect tab.count(css("#left-C2.clash")) == 1
  expect advice(tab)
    == "This overlap lays the heart at Okafor A2 on the star at Hale B3. Cross it off!"
}

const run_out = "The plain steps have run out. Try each open overlap, and look for a family’s rule that it would break."

// Leaves the third wedding with no plain step, and no overlap being tried.
fn open_at_last_plain_step() -> BrowserTab {
  tab = open_tab("/?wedding=3")
  for _ in 0..15 {
    expect advice(tab) != run_out
    follow_hint(tab)
  }

  tab
}

test "the third wedding's first fifteen hints are plain steps, and the next is not" {
  tab = open_tab("/?wedding=3")
  expect follow_plain_hints(tab) == 15
  expect tab.is_visible("2 of 6 still open") and tab.count(css(".square:not(:has(.cloth))")) == 11
  expect tab.is_visible("3 columns, 1 row up") and tab.is_visible("2 columns, 1 row up")
  follow_hint(tab)
  expect tab.is_visible("3 columns, 1 row up, crossed off") and advice(tab).starts_with("Pinned!")
}

test "the advice says when the plain steps have run out, whether or not an overlap is tried" {
  tab = open_at_last_plain_step()
  expect advice(tab) == run_out and tab.count(css(".patch")) == 0
  for overlap in ["3 columns, 1 row up", "2 columns, 1 row up"] {
    tab.click(overlap)
    expect advice(tab) == run_out and tab.count(css(".patch")) == 2
  }

  tab.click("Undo")
  expect advice(tab) != run_out
  tab.click("Redo")
  expect advice(tab) == run_out
}

test "the advice names the left chart's fault before the right's, and a ban before a count" {
  tab = open_tab("/")
  sew(tab, "stars", "right-B1")
  expect advice(tab)
    == "The Okafor family won’t let the star at Okafor A1 touch the star at Okafor B1."
  sew(tab, "moons", "left-C1")
  expect advice(tab) == "Hale row 1 takes no moons, and has too many."
  sew(tab, "trees", "left-A2")
  expect advice(tab) == "The Hale family won’t let the tree at Hale A1 touch the tree at Hale A2."
  expect tab.is_disabled("Cross off clashes")
}
