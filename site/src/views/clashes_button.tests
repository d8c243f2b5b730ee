// The map's button "Cross off clashes". rules/clashes.stet has the move itself.
import test_tabs { BrowserTab, css, open_tab }
import ../playing { advice, cross_off, drawn, follow_hint, go_to, invented_cards, sew }

with test_tabs

// The names of the tiles that aren't crossed off, in the map's order.
fn open_tiles(tab: BrowserTab) -> List<Text> {
  var names = List<Text>()
  for n in 1..=tab.count(css(".tile")) {
    name = tab.attribute(css(".tile:nth-child({n})"), "aria-label") else panic("a tile has a name")
    if not name.ends_with(", crossed off") { names.push(name) }
  }

  names
}

test "one press crosses off the clashes, as one move that's saved" {
  seven: List<Text> = [
    "3 columns, 2 rows up", "2 columns, level", "4 columns, 1 row down", "3 columns, 1 row down",
    "2 columns, 1 row down", "3 columns, 2 rows down", "2 columns, 2 rows down",
  ]
  tab = open_tab("/?wedding=9")
  tab.click("Cross off clashes")
  expect tab.is_visible("7 of 15 still open") and open_tiles(tab) == seven
  expect tab.is_disabled("Cross off clashes")
  tab.click("Undo")
  expect tab.is_visible("15 of 15 still open")
  expect tab.is_disabled("Undo") and tab.is_enabled("Cross off clashes")
  tab.click("Redo")
  expect open_tiles(tab) == seven
  tab.reload()
  expect open_tiles(tab) == seven
  tab.click("Album")
  expect tab.texts(css("a[href$='=9'] small")) == ["Begun"]
}

test "sewing makes more clashes to cross off, until the charts are pinned" {
  tab = open_tab("/")
  tab.click("Cross off clashes")
  expect open_tiles(tab)
    == ["3 columns, 1 row up", "2 columns, 1 row up", "3 columns, level", "2 columns, level"]
  sew(tab, "hearts", "left-C1")
  tab.click("Cross off clashes")
  expect open_tiles(tab) == ["3 columns, 1 row up", "2 columns, 1 row up", "3 columns, level"]
  sew(tab, "hearts", "left-D1")
  expect tab.is_disabled("Cross off clashes")
  sew(tab, "stars", "right-B2")
  tab.click("Cross off clashes")
  expect tab.is_visible("Pinned together") and open_tiles(tab) == ["3 columns, level"]
  expect drawn(tab, "left").starts_with("TSHH ")
  tab.click("Undo")
  expect tab.is_visible("3 of 6 still open")
  expect drawn(tab, "left") == "T.HH .... TS.. ..MH"
    and drawn(tab, "right") == "S... HS.H .M.. ...T"
}

test "chalk makes no clash and stays, and a clash's tile reopens like any other" {
  tab = open_tab("/")
  tab.click("Rule out")
  tab.click("Hale C1: empty")
  tab.click("Cross off clashes")
  expect open_tiles(tab)
    == ["3 columns, 1 row up", "2 columns, 1 row up", "3 columns, level", "2 columns, level"]
  expect tab.is_visible("Hale C1: empty, not a heart")
  tab.click("3 columns, 1 row down, crossed off")
  expect tab.attribute("3 columns, 1 row down", "aria-pressed") == "true"
  expect tab.is_visible("5 of 6 still open") and tab.is_enabled("Cross off clashes")
}

test "crossing off clashes keeps the overlap that's tried unless it goes, and closes a hint" {
  tab = open_tab("/?wedding=9")
  tab.click("2 columns, level")
  tab.click("Cross off clashes")
  expect tab.attribute("2 columns, level", "aria-pressed") == "true"
  tab.click("Restart")
  tab.click("3 columns, level")
  tab.click("Cross off clashes")
  expect tab.count(css(".tile[aria-pressed=true], .patch")) == 0
  expect tab.is_visible("7 of 15 still open")
  tab.click("Restart")
  tab.click("Hint")
  expect tab.count(css(".hint")) == 1
  tab.click("Cross off clashes")
  expect tab.count(css(".hint, .hinted")) == 0 and tab.is_visible("7 of 15 still open")
}

test "undoing the crossing off of clashes keeps the crosses that were made by hand" {
  tab = open_tab("/?wedding=9")
  cross_off(tab, ["2 columns, level", "4 columns, 2 rows up"])
  tab.click("Cross off clashes")
  expect tab.is_visible("6 of 15 still open")
  tab.click("Undo")
  expect tab.is_visible("13 of 15 still open")
  expect tab.is_visible("2 columns, level, crossed off")
  expect tab.is_visible("4 columns, 2 rows up, crossed off")
}

test "an overlap that would only break a ban isn't a clash" {
  tab = open_tab("/?wedding=3")
  for _ in 0..15 { follow_hint(tab) }
  expect tab.is_disabled("Cross off clashes")
  tab.click("3 columns, 1 row up")
  expect tab.is_enabled("Cross it off") and tab.is_disabled("Cross off clashes")
}

test "a broken ban disables crossing off clashes, but not crossing off by hand" {
  tab = open_tab("/")
  sew(tab, "hearts", "left-B1")
  expect tab.is_disabled("Cross off clashes")
  cross_off(tab, ["3 columns, 1 row down"])
  expect tab.is_visible("5 of 6 still open")
  tab.click("Hale B1: heart")
  tab.click("Cross off clashes")
  expect tab.is_visible("4 of 6 still open")
    and tab.is_visible("2 columns, 1 row down, crossed off")
}

test "crossing off clashes is disabled by a count that's broken either way, or the right chart's ban" {
  tab = open_tab("/")
  sew(tab, "moons", "left-C1")
  expect advice(tab) == "Hale row 1 takes no moons, and has too many."
  expect tab.is_disabled("Cross off clashes")
  tab.click("Undo")
  expect tab.is_enabled("Cross off clashes")
  sew(tab, "stars", "left-B1 left-C1")
  expect advice(tab) == "Hale row 1 takes 2 hearts, and has run out of room."
  expect tab.is_disabled("Cross off clashes")
  tab.click("Restart")
  sew(tab, "stars", "right-B1")
  expect tab.is_disabled("Cross off clashes")
}

test "crossing off clashes doesn't give away a mistake that isn't marked" {
  tab = open_tab("/")
  sew(tab, "moons", "left-B2")
  tab.click("Cross off clashes")
  expect open_tiles(tab) == ["3 columns, 1 row up", "2 columns, 1 row up", "2 columns, level"]
  tab.click("Hint")
  expect tab.is_visible("One of the overlaps that you crossed off is still possible.")
}

test "where every open overlap clashes, a press pins one, and the advice says how to get out" {
  tab = open_tab("/")
  cross_off(tab, ["3 columns, 1 row up", "2 columns, 1 row up", "2 columns, level"])
  sew(tab, "stars", "left-B2")
  tab.click("Cross off clashes")
  expect open_tiles(tab) == ["3 columns, level"] and tab.is_disabled("Cross off clashes")
  expect advice(tab)
    == "This overlap lays the heart at Okafor A2 on the star at Hale B2. Unpick a square, or reopen an overlap."
  tab.click("Undo")
  expect tab.is_visible("3 of 6 still open")
}

test "crossing off clashes counts as work for the album's order" {
  set_time_limit(120s)
  tab = open_tab("/")
  go_to(tab, "double-32")
  follow_hint(tab)
  go_to(tab, "double-7")
  follow_hint(tab)
  go_to(tab, "double-32")
  before = invented_cards(tab)[2]
  tab.click("Cross off clashes")
  expect before.size == 2 and invented_cards(tab)[2] == before.reversed()
}

test "the keys still work once crossing off clashes has disabled its button, which had the focus" {
  tab = open_tab("/?wedding=9")
  tab.resize(1366, 650)
  tab.press_in("2 columns, 2 rows down", "tab")
  expect tab.is_focused("Cross off clashes")
  tab.press("enter")
  expect tab.is_visible("7 of 15 still open")
  tab.press("tab")
  expect tab.is_focused(css("#right-A1"))
  tab.press_in("Undo", "enter")
  tab.press_in("Cross off clashes", "enter")
  tab.press("ctrl+z")
  expect tab.is_visible("15 of 15 still open")
}

test "two counts that need one square aren't marked, so crossing off clashes stays enabled" {
  tab = open_tab("/")
  sew(tab, "stars", "left-A2 left-B2 left-C2")
  expect tab.count(css(".bad-seam, [data-standing=too_many], [data-standing=out_of_room]")) == 0
  expect tab.is_enabled("Cross off clashes")
  tab.click("Hint")
  expect tab.is_visible("The quilt can’t be finished with the star at Hale B2.")
}
