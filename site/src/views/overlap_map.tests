import test_tabs { css, open_tab, wait }
import ../playing {
  advice, cross_off, cross_off_slipped, drawn, middle, patchwork, pin_rightly, rectangle, sew,
}

with test_tabs

test "trying an overlap traces each chart onto the other, and marks the clashes" {
  tab = open_tab("/")
  tab.click("3 columns, 1 row down")
  expect drawn(tab, "left", layer: "tracing") == ".... .S.. .H.. ...."
  expect drawn(tab, "right", layer: "tracing") == ".... S... ..H. ...."
  expect tab.count(css(".clash")) == 2 and tab.count(css("#left-B3.clash, #right-A2.clash")) == 2
  expect advice(tab)
    == "This overlap lays the heart at Okafor A2 on the star at Hale B3. Cross it off!"
}

test "the gold line goes round the shared squares of each chart" {
  tab = open_tab("/")
  tab.click("2 columns, 1 row up")
  wait(1s)
  for (side, first, last) in [("left", "C1", "D3"), ("right", "A2", "B4")] {
    patch = tab.bounding_box(css(".side-{side} .patch"))
    (a, b) = (tab.bounding_box(css("#{side}-{first}")), tab.bounding_box(css("#{side}-{last}")))
    errors = [
      patch.x - a.x,
      patch.y - a.y,
      patch.width - (b.x + b.width - a.x),
      patch.height - (b.y + b.height - a.y),
    ]
    expect errors.all(error => error.abs() < 1.0)
  }
}

test "a tile sketches the overlap that it names" {
  tab = open_tab("/")
  tab.click("2 columns, 1 row up")
  tile = ".tile[aria-pressed=true]"
  expect rectangle(tab, "{tile} .shared") == "2 0 2 3"
  expect tab.attribute(css("{tile} .side-right"), "y") == "-1"
}

test "a tile sketches an overlap that slips down" {
  tab = open_tab("/")
  tile = "[aria-label='3 columns, 1 row down']"
  expect ["side-left", "side-right", "shared"].map(part => rectangle(tab, "{tile} .{part}"))
    == ["0 0 4 4", "1 1 4 4", "1 1 3 3"]
}

test "the map has a row for each slip, and a column for each width" {
  tab = open_tab("/?wedding=7")
  (x, y) = middle(tab, "[aria-label='4 columns, level']")
  expect (middle(tab, "[aria-label='4 columns, 1 row up']").0 - x).abs() < 1.0
  expect (middle(tab, "[aria-label='2 columns, level']").1 - y).abs() < 1.0
}

test "each tile lies under the label for its columns, and beside the one for its rows" {
  (wedding, widths, slips) = each(
    (1, "3|2", "1 up|level|1 down"),
    (4, "3|2", "2 up|1 up|level|1 down|2 down"),
    (9, "4|3|2", "2 up|1 up|level|1 down|2 down"),
  )
  tab = open_tab("/?wedding={wedding}")
  (columns, rows) = (tab.texts(css(".widths span")), tab.texts(css(".slips span")))
  expect columns.join("|") == widths and rows.join("|") == slips
  for window in [320, 768, 1366] {
    tab.resize(window, 800)
    for i, column in columns {
      for j, row in rows {
        slip = row.replace("1 ", "1 row ").replace("2 ", "2 rows ")
        (x, y) = middle(tab, "[aria-label='{column} columns, {slip}']")
        expect (middle(tab, ".widths > :nth-child({i + 1})").0 - x).abs() < 1.0
        expect (middle(tab, ".slips > :nth-child({j + 1})").1 - y).abs() < 1.0
      }
    }
  }
}

test "presses on a tile try it, cross it off and reopen it" {
  tab = open_tab("/")
  expect tab.is_disabled("Cross it off")
  tab.click("2 columns, level")
  expect tab.is_visible("6 of 6 still open")
  tab.click("2 columns, level")
  expect tab.is_visible("5 of 6 still open") and tab.count(css(".tracing")) == 0
  tab.click("2 columns, level, crossed off")
  expect tab.is_visible("6 of 6 still open") and tab.count(css(".tracing")) > 0
}

test "the last overlap pins the charts, which then share what's sewn in the patch" {
  tab = open_tab("/")
  pin_rightly(tab)
  sew(tab, "hearts", "right-B1")
  sew(tab, "stars", "left-A2")
  expect drawn(tab, "left") == "TSH. SH.. TSM. ..MH"
  expect drawn(tab, "right") == "SH.. H..H SM.. .MHT"
  tab.double_click("3 columns, level")
  expect tab.is_visible("Pinned together") and tab.is_disabled("Cross it off")
}

test "pinning the wrong overlap leaves nothing behind" {
  tab = open_tab("/")
  cross_off_slipped(tab)
  cross_off(tab, ["3 columns, level"])
  expect drawn(tab, "left") == "T.S. ..H. TS.M ..MH"
  tab.click("3 columns, level, crossed off")
  expect drawn(tab, "left") == "T... .... TS.. ..MH"
}

test "the picture above the map slides the charts to the overlap" {
  tab = open_tab("/")
  tab.click("2 columns, 1 row up")
  wait(1s)
  left = tab.bounding_box(css(".side-left .backing"))
  right = tab.bounding_box(css(".side-right .backing"))
  square = left.width / 4.0
  expect (right.x - left.x - 2.0 * square).abs() < 1.0 and (left.y - right.y - square).abs() < 1.0
}

test "the picture above the map shows the work so far" {
  tab = open_tab("/")
  sew(tab, "moons", "right-C1")
  expect patchwork(tab, ".layer.side-left") == "T... .... TS.. ..MH"
  expect patchwork(tab, ".layer.side-right") == "S.M. H..H .M.. ...T"
}

test "the picture above the map keeps pinned charts together" {
  tab = open_tab("/")
  pin_rightly(tab)
  wait(1s)
  left = tab.bounding_box(css(".side-left .backing"))
  right = tab.bounding_box(css(".side-right .backing"))
  expect (right.x - left.x - left.width / 4.0).abs() < 1.0 and (left.y - right.y).abs() < 1.0
}
