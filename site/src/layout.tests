// What's in sight in which window. app.css lists the page's layouts, and where each begins.
import random
import test_tabs { BoundingBox, BrowserTab, css, open_tab, wait }
import ./playing { advice, follow_hint, sew }
import ./sight { is_all_in_sight, is_in_sight, is_within }

with test_tabs

// At these widths, the largest charts fit, with squares of at least 32 px.
const widths = [340, 390, 768, 1000]

// In "any window", the focus and each hint's square are in sight. These stand for a small laptop, a
// tablet, and phones held each way.
const any_window: List<(Int, Int)> =
  [(1280, 560), (900, 700), (844, 340), (667, 375), (360, 600)] + small_sideways_phones

// In these, one press goes to the map or to either chart, from wherever the page is scrolled to.
const small_windows: List<(Int, Int)> = [(320, 568), (360, 600), (667, 375), (844, 340), (900, 700)]

// On these, and in any other window of the sideways layout, Map shows all of the map, no hint
// covers anything, and each tool is at least 40 px each way. Their sizes leave out the browser's
// bars.
const small_sideways_phones: List<(Int, Int)> = [(667, 331), (640, 336), (568, 320), (740, 304)]
const sideways_extremes: List<(Int, Int)> = [(560, 280), (560, 463), (959, 280), (959, 463)]

// On this, one press shows the whole of the map or of either chart.
const upright_phone = (390, 700)

// On this, no hint covers the map's buttons.
const laptop = (1366, 650)

test "the sideways layout is for windows from 560 to 959 px wide and under 464 px high" {
  tab = open_tab("/?wedding=9")
  for (width, height, are_stacked, has_column) in [
    (844, 463, true, true),
    (560, 400, true, true),
    (959, 400, true, true),
    (844, 464, false, false),
    (960, 400, false, false),
    (559, 400, true, false),
  ] {
    tab.resize(width, height)
    [left, right, card] = tab.bounding_boxes(css(".chart, .advice")) else panic("a part is missing")
    expect (left.y + left.height <= right.y) == are_stacked
    expect (left.x + left.width <= right.x) == not are_stacked
    expect (right.x + right.width <= card.x) == has_column
  }
}

test "a window that has the map between the charts has no buttons for going to them" {
  tab = open_tab("/?wedding=9")
  tab.resize(959, 700)
  expect tab.is_visible("Go to the map")
  tab.resize(960, 700)
  expect not tab.is_visible("Go to the map")
}

test "the largest charts fit a phone and a tablet" {
  tab = open_tab("/?wedding=9")
  for width in widths {
    tab.resize(width, 800)
    expect not tab.overflows_horizontally(css("html"))
    expect tab.bounding_box(css("#right-F6")).width >= 32.0
  }
}

test "whatever has the focus on the bench is in sight, in any window" {
  set_time_limit(240s)
  tab = open_tab("/?wedding={each(1, 9)}")
  (width, height) = each(any_window)
  tab.resize(width, height)
  tab.focus(css("#left-A1"))
  for tile in 1..=tab.count(css(".tile")) {
    tab.press("tab")
    expect is_all_in_sight(tab, ".tile:nth-child({tile}):focus")
  }

  // With an overlap being tried, the map's own buttons take the focus too.
  tab.press_in("2 columns, level", "enter")
  tab.press_in("Rules", "tab")
  while tab.count(css(".bench :focus")) == 1 {
    expect is_in_sight(tab, tab.bounding_box(css(":focus")))
    if tab.count(css(".square:focus")) == 1 {
      for key in "down down down down down up up up up up".words() {
        tab.press(key)
        expect is_in_sight(tab, tab.bounding_box(css(":focus")))
      }
    }

    tab.press("tab")
  }

  expect tab.is_focused("Choose hearts")
}

test "every hint has a square of its own in sight, in any window" {
  set_time_limit(240s)
  tab = open_tab("/?wedding={each(1, 9)}")
  (width, height) = each(any_window)
  tab.resize(width, height)
  while tab.count(css(".toolbar")) == 1 {
    tab.press("h")

    // It's the first that's lit, except that a motif may be carried from the right chart.
    lit = tab.bounding_boxes(css(".hinted"))
    expect is_in_sight(tab, lit[0])
      or (advice(tab).starts_with("This overlap would carry") and is_in_sight(tab, lit[1]))
    tab.click(css(".hint .primary"))
  }
}

test "the map and each chart are one press away, wherever a small window is scrolled to" {
  set_time_limit(240s)
  (width, height) = each(small_windows)
  tab = open_tab("/?wedding=9")
  tab.resize(width, height)

  // A phone that's held sideways has no room for a whole chart.
  rows = if height < 400 { ":is(h2, [id$='1'])" } else { ":is(h2, .square, .count)" }
  for (label, id, parts) in [
    ("Go to the Bell chart", "#left-chart", rows),
    ("Go to the map", "#map", ":is(button, span)"),
    ("Go to the Quill chart", "#right-chart", rows),
  ] {
    for scrolled in [0.0, 450.0, 3000.0] {
      tab.scroll_by(css(".toolbar"), 0.0, -3000.0)
      tab.scroll_by(css(".toolbar"), 0.0, scrolled)
      button = tab.bounding_box(label)
      expect 0.0 <= button.y <= F64(height) - button.height
      expect 0.0 <= button.x <= F64(width) - button.width
      tab.click(label)
      expect is_all_in_sight(tab, "{id} {parts}") and tab.is_focused(css(id))
    }
  }
}

test "on a small phone that's held sideways, Map shows every tile and both buttons" {
  set_time_limit(120s)
  (wedding, tiles, left_open) = each((1, 6, 4), (4, 10, 5), (9, 15, 7))
  tab = open_tab("/?wedding={wedding}")
  for (width, height) in small_sideways_phones {
    tab.resize(width, height)
    tab.click("Go to the map")
    expect tab.count(css("#map button")) == tiles + 2 and is_all_in_sight(tab, "#map button")
    tab.click("Cross off clashes")
    expect tab.is_visible("{left_open} of {tiles} still open")
    tab.click("Undo")
  }
}

test "in any window of a phone that's held sideways, the advice and the toolbar leave room for all" {
  set_time_limit(240s)

  // A wrong square at the head of the page, a long hint to sew, and the album's longest hint.
  (wedding, followed, hearts, begins) = each(
    (1, 0, "left-B1", "The quilt can’t be finished with the heart at Hale B1."),
    (9, 40, "", "Bell F5 has to be a star."),
    (6, 17, "", "This overlap lays Byrne A3 on Nair D5"),
  )
  tab = open_tab("/?wedding={wedding}")
  for _ in 0..followed { follow_hint(tab) }
  sew(tab, "hearts", hearts)
  tab.click("Hint")
  expect advice(tab).starts_with(begins)
  tab.click("Thanks")

  var sizes = List<(Int, Int)>(), rng = random.new(wedding)
  sizes.extend(small_sideways_phones + sideways_extremes)
  for _ in 0..8 { sizes.push((560 + rng.below(400), 280 + rng.below(184))) }
  for (width, height) in sizes {
    tab.resize(width, height)
    expect_room_for_all(tab, BoundingBox { x: 0.0, y: 0.0, width: F64(width), height: F64(height) })
  }
}

// Asks for a hint from the far end of the page. Its square and the map have to be in sight in turn,
// with every button in the window, and its last words a scroll away at most.
fn expect_room_for_all(tab: BrowserTab, window: BoundingBox) {
  tab.scroll_by(css(".toolbar"), 0.0, 3000.0)
  tab.click("Hint")
  expect tab.bounding_boxes(css(".hinted")).any(box => is_in_sight(tab, box))
  tab.click("Go to the map")
  expect is_all_in_sight(tab, "#map button") and not tab.overflows_horizontally(css("html"))
  expect tab.bounding_boxes(css(".hint, .dock button")).all(box => is_within(box, window))
  expect tab.bounding_boxes(css(".toolbar button")).all(box => min(box.width, box.height) >= 40.0)
  words = css(".hint > :first-child")
  tab.scroll_by(words, 0.0, 500.0)
  expect is_within(tab.bounding_box(css(".hint p:last-child")), tab.bounding_box(words))
  tab.click("Thanks")
}

test "on a phone, one press shows the map or either chart, and keeps the overlap that's tried" {
  tab = open_tab("/?wedding=9")
  tab.resize(upright_phone.0, upright_phone.1)
  expect not is_all_in_sight(tab, ".map")
  tab.click("Go to the map")
  expect is_all_in_sight(tab, ".map, .map *:is(button, span)")
  expect ["Cross it off", "Cross off clashes"].all(it => is_in_sight(tab, tab.bounding_box(it)))
  tab.click("4 columns, 2 rows up")
  tab.click("Go to the Quill chart")
  expect is_all_in_sight(tab, "#right-chart :is(.square, .count)")
  expect is_all_in_sight(tab, "#right-D4.clash")
  tab.click("Go to the Bell chart")
  expect is_all_in_sight(tab, "#left-chart :is(.square, .count)")
  expect is_all_in_sight(tab, "#left-F2.clash")
  expect tab.attribute("4 columns, 2 rows up", "aria-pressed") == "true"
  expect tab.address() == "/?wedding=9" and tab.is_disabled("Undo")
}

test "on a phone, a hint brings its square into sight" {
  tab = open_tab("/")
  tab.resize(upright_phone.0, upright_phone.1)
  tab.scroll_by(css("#left-A1"), 0.0, 2000.0)
  expect tab.bounding_box(css("#left-B3")).y < 0.0
  tab.click("Hint")
  wait(1s)
  expect is_in_sight(tab, tab.bounding_box(css("#left-B3")), slack: 0.0)
}

test "on a laptop, no hint covers either button that crosses off, and the first covers no tile" {
  set_time_limit(240s)
  tab = open_tab("/?wedding={each(3, 6, 9)}")
  tab.resize(laptop.0, laptop.1)
  tab.press("h")
  expect tab.count(css(".hint")) == 1
  expect is_in_sight(tab, tab.bounding_box(css(".tiles")), slack: 0.0)
  while tab.count(css(".toolbar")) == 1 {
    tab.press("h")
    for label in ["Cross it off", "Cross off clashes"] {
      expect is_in_sight(tab, tab.bounding_box(label), slack: 0.0)
    }

    tab.click(css(".hint .primary"))
  }
}
