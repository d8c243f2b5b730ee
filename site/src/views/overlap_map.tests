import test_tabs { BrowserTab, css, open_tab, wait }
import ../playing {
  advice, cross_off, cross_off_slipped, drawn, follow_hint, go_to, invented_cards, middle,
  patchwork, pin_rightly, rectangle, sew,
}

with test_tabs

test "trying an overlap traces each chart onto the other, and marks the clashes" {
  tab = open_tab("/")
  tab.click("3 columns, 1 row down")
  expect drawn(tab, "left", layer: "tracing") == ".... .S.. .H.. ...."
  expect drawn(tab, "right", layer: "tracing") == ".... S... ..H. ...."
  expect tab.count(css(".clash")) == 2 and tab.count(css("#left-B3.clash, #right-A2.clash")) == 2
  expect advice(tab)
    == "This overlap lays the heart at Okafor A2 on the star at Hale B3. Cross it off!"
}

test "the gold line goes round the shared squares of each chart" {
  tab = open_tab("/")
  tab.click("2 columns, 1 row up")
  wait(1s)
  for (side, first, last) in [("left", "C1", "D3"), ("right", "A2", "B4")] {
    patch = tab.bounding_box(css(".side-{side} .patch"))
    (a, b) = (tab.bounding_box(css("#{side}-{first}")), tab.bounding_box(css("#{side}-{last}")))
    errors = [
      patch.x - a.x,
      patch.y - a.y,
      patch.width - (b.x + b.width - a.x),
      patch.height - (b.y + b.height - a.y),
    ]
    expect errors.all(error => error.abs() < 1.0)
  }
}

test "a tile sketches the overlap that it names" {
  tab = open_tab("/")
  tab.click("2 columns, 1 row up")
  tile = ".tile[aria-pressed=true]"
  expect ["x", "y", "width", "height"].map(
    name => tab.attribute(css("{tile} .shared"), name) else ""
  ) == ["2", "0", "2", "3"]
  expect tab.attribute(css("{tile} .side-right"), "y") == "-1"
}

test "a tile sketches an overlap that slips down" {
  tab = open_tab("/")
  tile = "[aria-label='3 columns, 1 row down']"
  expect ["side-left", "side-right", "shared"].map(part => rectangle(tab, "{tile} .{part}"))
    == ["0 0 4 4", "1 1 4 4", "1 1 3 3"]
}

test "the map has a row for each slip, and a column for each width" {
  tab = open_tab("/?wedding=7")
  (x, y) = middle(tab, "[aria-label='4 columns, level']")
  expect (middle(tab, "[aria-label='4 columns, 1 row up']").0 - x).abs() < 1.0
  expect (middle(tab, "[aria-label='2 columns, level']").1 - y).abs() < 1.0
}

test "each tile lies under the label for its columns, and beside the one for its rows" {
  (wedding, widths, slips) = each(
    (1, "3|2", "1 up|level|1 down"),
    (4, "3|2", "2 up|1 up|level|1 down|2 down"),
    (9, "4|3|2", "2 up|1 up|level|1 down|2 down"),
  )
  tab = open_tab("/?wedding={wedding}")
  (columns, rows) = (tab.texts(css(".widths span")), tab.texts(css(".slips span")))
  expect columns.join("|") == widths and rows.join("|") == slips
  for window in [320, 768, 1366] {
    tab.resize(window, 800)
    for i, column in columns {
      for j, row in rows {
        slip = row.replace("1 ", "1 row ").replace("2 ", "2 rows ")
        (x, y) = middle(tab, "[aria-label='{column} columns, {slip}']")
        expect (middle(tab, ".widths > :nth-child({i + 1})").0 - x).abs() < 1.0
        expect (middle(tab, ".slips > :nth-child({j + 1})").1 - y).abs() < 1.0
      }
    }
  }
}

test "presses on a tile try it, cross it off and reopen it" {
  tab = open_tab("/")
  expect tab.is_disabled("Cross it off")
  tab.click("2 columns, level")
  expect tab.is_visible("6 of 6 still open")
  tab.click("2 columns, level")
  expect tab.is_visible("5 of 6 still open") and tab.count(css(".tracing")) == 0
  tab.click("2 columns, level, crossed off")
  expect tab.is_visible("6 of 6 still open") and tab.count(css(".tracing")) > 0
}

test "the last overlap pins the charts, which then share what's sewn in the patch" {
  tab = open_tab("/")
  pin_rightly(tab)
  sew(tab, "hearts", "right-B1")
  sew(tab, "stars", "left-A2")
  expect drawn(tab, "left") == "TSH. SH.. TSM. ..MH"
  expect drawn(tab, "right") == "SH.. H..H SM.. .MHT"
  tab.double_click("3 columns, level")
  expect tab.is_visible("Pinned together") and tab.is_disabled("Cross it off")
}

test "pinning the wrong overlap leaves nothing behind" {
  tab = open_tab("/")
  cross_off_slipped(tab)
  cross_off(tab, ["3 columns, level"])
  expect drawn(tab, "left") == "T.S. ..H. TS.M ..MH"
  tab.click("3 columns, level, crossed off")
  expect drawn(tab, "left") == "T... .... TS.. ..MH"
}

test "the picture above the map slides the charts to the overlap" {
  tab = open_tab("/")
  tab.click("2 columns, 1 row up")
  wait(1s)
  left = tab.bounding_box(css(".side-left .backing"))
  right = tab.bounding_box(css(".side-right .backing"))
  square = left.width / 4.0
  expect (right.x - left.x - 2.0 * square).abs() < 1.0 and (left.y - right.y - square).abs() < 1.0
}

test "the picture above the map shows the work so far" {
  tab = open_tab("/")
  sew(tab, "moons", "right-C1")
  expect patchwork(tab, ".layer.side-left") == "T... .... TS.. ..MH"
  expect patchwork(tab, ".layer.side-right") == "S.M. H..H .M.. ...T"
}

test "the picture above the map keeps pinned charts together" {
  tab = open_tab("/")
  pin_rightly(tab)
  wait(1s)
  left = tab.bounding_box(css(".side-left .backing"))
  right = tab.bounding_box(css(".side-right .backing"))
  expect (right.x - left.x - left.width / 4.0).abs() < 1.0 and (left.y - right.y).abs() < 1.0
}

test "on a laptop, no hint covers either button that crosses off, and the first covers no tile" {
  set_time_limit(240s)
  tab = open_tab("/?wedding={each(3, 6, 9)}")
  tab.resize(1366, 650)
  tab.press("h")
  tiles = tab.bounding_box(css(".tiles"))
  expect tiles.y + tiles.height <= tab.bounding_box(css(".hint")).y
  while tab.count(css(".toolbar")) == 1 {
    tab.press("h")
    for label in ["Cross it off", "Cross off clashes"] {
      button = tab.bounding_box(label)
      expect 0.0 <= button.y <= tab.bounding_box(css(".hint")).y - button.height
    }

    tab.click(css(".hint .primary"))
  }
}

// The names of the tiles that aren't crossed off, in the map's order.
fn open_tiles(tab: BrowserTab) -> List<Text> {
  var names = List<Text>()
  for n in 1..=tab.count(css(".tile")) {
    name = tab.attribute(css(".tile:nth-child({n})"), "aria-label") else panic("a tile has a name")
    if not name.ends_with(", crossed off") { names.push(name) }
  }

  names
}

test "one press crosses off the clashes, as one move that's saved" {
  seven: List<Text> = [
    "3 columns, 2 rows up", "2 columns, level", "4 columns, 1 row down", "3 columns, 1 row down",
    "2 columns, 1 row down", "3 columns, 2 rows down", "2 columns, 2 rows down",
  ]
  tab = open_tab("/?wedding=9")
  tab.click("Cross off clashes")
  expect tab.is_visible("7 of 15 still open") and open_tiles(tab) == seven
  expect tab.is_disabled("Cross off clashes")
  tab.click("Undo")
  expect tab.is_visible("15 of 15 still open")
  expect tab.is_disabled("Undo") and tab.is_enabled("Cross off clashes")
  tab.click("Redo")
  expect open_tiles(tab) == seven
  tab.reload()
  expect open_tiles(tab) == seven
  tab.click("Album")
  expect tab.texts(css("a[href$='=9'] small")) == ["Begun"]
}

test "sewing makes more clashes to cross off, until the charts are pinned" {
  tab = open_tab("/")
  tab.click("Cross off clashes")
  expect open_tiles(tab)
    == ["3 columns, 1 row up", "2 columns, 1 row up", "3 columns, level", "2 columns, level"]
  sew(tab, "hearts", "left-C1")
  tab.click("Cross off clashes")
  expect open_tiles(tab) == ["3 columns, 1 row up", "2 columns, 1 row up", "3 columns, level"]
  sew(tab, "hearts", "left-D1")
  expect tab.is_disabled("Cross off clashes")
  sew(tab, "stars", "right-B2")
  tab.click("Cross off clashes")
  expect tab.is_visible("Pinned together") and open_tiles(tab) == ["3 columns, level"]
  expect drawn(tab, "left").starts_with("TSHH ")
  tab.click("Undo")
  expect tab.is_visible("3 of 6 still open")
  expect drawn(tab, "left") == "T.HH .... TS.. ..MH"
    and drawn(tab, "right") == "S... HS.H .M.. ...T"
}

test "chalk makes no clash and stays, and a clash's tile reopens like any other" {
  tab = open_tab("/")
  tab.click("Rule out")
  tab.click("Hale C1: empty")
  tab.click("Cross off clashes")
  expect open_tiles(tab)
    == ["3 columns, 1 row up", "2 columns, 1 row up", "3 columns, level", "2 columns, level"]
  expect tab.is_visible("Hale C1: empty, not a heart")
  tab.click("3 columns, 1 row down, crossed off")
  expect tab.attribute("3 columns, 1 row down", "aria-pressed") == "true"
  expect tab.is_visible("5 of 6 still open") and tab.is_enabled("Cross off clashes")
}

test "crossing off clashes keeps the overlap that's tried unless it goes, and closes a hint" {
  tab = open_tab("/?wedding=9")
  tab.click("2 columns, level")
  tab.click("Cross off clashes")
  expect tab.attribute("2 columns, level", "aria-pressed") == "true"
  tab.click("Restart")
  tab.click("3 columns, level")
  tab.click("Cross off clashes")
  expect tab.count(css(".tile[aria-pressed=true], .patch")) == 0
  expect tab.is_visible("7 of 15 still open")
  tab.click("Restart")
  tab.click("Hint")
  expect tab.count(css(".hint")) == 1
  tab.click("Cross off clashes")
  expect tab.count(css(".hint, .hinted")) == 0 and tab.is_visible("7 of 15 still open")
}

test "undoing a press keeps the crosses that were made by hand" {
  tab = open_tab("/?wedding=9")
  cross_off(tab, ["2 columns, level", "4 columns, 2 rows up"])
  tab.click("Cross off clashes")
  expect tab.is_visible("6 of 15 still open")
  tab.click("Undo")
  expect tab.is_visible("13 of 15 still open")
  expect tab.is_visible("2 columns, level, crossed off")
  expect tab.is_visible("4 columns, 2 rows up, crossed off")
}

test "an overlap that would only break a ban isn't a clash" {
  tab = open_tab("/?wedding=3")
  for _ in 0..15 { follow_hint(tab) }
  expect tab.is_disabled("Cross off clashes")
  tab.click("3 columns, 1 row up")
  expect tab.is_enabled("Cross it off") and tab.is_disabled("Cross off clashes")
}

test "a broken ban disables crossing off clashes, but not crossing off by hand" {
  tab = open_tab("/")
  sew(tab, "hearts", "left-B1")
  expect tab.is_disabled("Cross off clashes")
  cross_off(tab, ["3 columns, 1 row down"])
  expect tab.is_visible("5 of 6 still open")
  tab.click("Hale B1: heart")
  tab.click("Cross off clashes")
  expect tab.is_visible("4 of 6 still open")
    and tab.is_visible("2 columns, 1 row down, crossed off")
}

test "a count that's broken either way disables it too, as does a ban on the other chart" {
  tab = open_tab("/")
  sew(tab, "moons", "left-C1")
  expect advice(tab) == "Hale row 1 takes no moons, and has too many."
  expect tab.is_disabled("Cross off clashes")
  tab.click("Undo")
  expect tab.is_enabled("Cross off clashes")
  sew(tab, "stars", "left-B1 left-C1")
  expect advice(tab) == "Hale row 1 takes 2 hearts, and has run out of room."
  expect tab.is_disabled("Cross off clashes")
  tab.click("Restart")
  sew(tab, "stars", "right-B1")
  expect tab.is_disabled("Cross off clashes")
}

test "crossing off clashes doesn't give away a mistake that isn't marked" {
  tab = open_tab("/")
  sew(tab, "moons", "left-B2")
  tab.click("Cross off clashes")
  expect open_tiles(tab) == ["3 columns, 1 row up", "2 columns, 1 row up", "2 columns, level"]
  tab.click("Hint")
  expect tab.is_visible("One of the overlaps that you crossed off is still possible.")
}

test "where every open overlap clashes, a press pins one, and the advice says how to get out" {
  tab = open_tab("/")
  cross_off(tab, ["3 columns, 1 row up", "2 columns, 1 row up", "2 columns, level"])
  sew(tab, "stars", "left-B2")
  tab.click("Cross off clashes")
  expect open_tiles(tab) == ["3 columns, level"] and tab.is_disabled("Cross off clashes")
  expect advice(tab)
    == "This overlap lays the heart at Okafor A2 on the star at Hale B2. Unpick a square, or reopen an overlap."
  tab.click("Undo")
  expect tab.is_visible("3 of 6 still open")
}

test "crossing off clashes counts as work for the album's order" {
  set_time_limit(120s)
  tab = open_tab("/")
  go_to(tab, "double-32")
  follow_hint(tab)
  go_to(tab, "double-7")
  follow_hint(tab)
  go_to(tab, "double-32")
  before = invented_cards(tab)[2]
  tab.click("Cross off clashes")
  expect before.size == 2 and invented_cards(tab)[2] == before.reversed()
}

test "the keys still work once a press has disabled the button that had the focus" {
  tab = open_tab("/?wedding=9")
  tab.resize(1366, 650)
  tab.press_in("2 columns, 2 rows down", "tab")
  expect tab.is_focused("Cross off clashes")
  tab.press("enter")
  expect tab.is_visible("7 of 15 still open")
  tab.press("tab")
  expect tab.is_focused(css("#right-A1"))
  tab.press_in("Undo", "enter")
  tab.press_in("Cross off clashes", "enter")
  tab.press("ctrl+z")
  expect tab.is_visible("15 of 15 still open")
}

test "the advice names the left chart's fault before the right's, and a ban before a count" {
  tab = open_tab("/")
  sew(tab, "stars", "right-B1")
  expect advice(tab)
    == "The Okafor family won’t let the star at Okafor A1 touch the star at Okafor B1."
  sew(tab, "moons", "left-C1")
  expect advice(tab) == "Hale row 1 takes no moons, and has too many."
  sew(tab, "trees", "left-A2")
  expect advice(tab) == "The Hale family won’t let the tree at Hale A1 touch the tree at Hale A2."
  expect tab.is_disabled("Cross off clashes")
}

test "two counts that need one square aren't marked, so crossing off clashes stays enabled" {
  tab = open_tab("/")
  sew(tab, "stars", "left-A2 left-B2 left-C2")
  expect tab.count(css(".bad-seam, [data-standing=too_many], [data-standing=out_of_room]")) == 0
  expect tab.is_enabled("Cross off clashes")
  tab.click("Hint")
  expect tab.is_visible("The quilt can’t be finished with the star at Hale B2.")
}
