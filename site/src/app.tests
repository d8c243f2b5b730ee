import random
import test_tabs { BoundingBox, BrowserTab, css, open_tab }
import ./playing {
  advice, block_in, drawn, finish_by_hints, follow_hint, go_to, grade_by_title, sew,
}

with test_tabs

test "the first wedding shows each family's squares, counts and bans" {
  tab = open_tab("/")
  expect tab.texts(css("h1")) == ["Ada & Tunde"]
  expect drawn(tab, "left") == "T... .... TS.. ..MH"
  expect drawn(tab, "right") == "S... H..H .M.. ...T"
  expect tab.texts(css(".side-left .count")).join("") == "02111012"
  expect tab.texts(css(".side-right .count")).join("") == "11010210"
  expect block_in(tab, ".side-left .counts > :first-child > :last-child") == "H"
  expect tab.texts(css(".side-right .ban")) == [
    "A star never touches another star",
    "A star never touches a tree",
    "A tree never touches a moon",
  ]
  expect [2, 3].map(n => block_in(tab, ".side-right .ban:last-child > :nth-child({n})"))
    == ["T", "M"]
}

test "a square is sewn, sewn over, and unpicked in either way" {
  tab = open_tab("/")
  sew(tab, "hearts", "left-C1 left-D1 right-B1")
  sew(tab, "moons", "left-D1")
  expect drawn(tab, "left") == "T.HM .... TS.. ..MH"
  sew(tab, "moons", "left-D1")
  tab.click("Unpick")
  tab.click("Hale C1: heart")
  expect drawn(tab, "left") == "T... .... TS.. ..MH"
  expect drawn(tab, "right") == "SH.. H..H .M.. ...T"
}

test "a family's own squares can't be changed" {
  tab = open_tab("/")
  sew(tab, "moons", "left-A1 left-C4")
  expect drawn(tab, "left") == "T... .... TS.. ..MH"
}

test "an older link's grade is beside its title" {
  (wedding, grade) = each(
    ("cradle-7", "Gentle"),
    ("cradle-1", "Middling"),
    ("cradle-21", "Middling"),
    ("cradle-0", "Tricky"),
  )
  tab = open_tab("/")
  go_to(tab, wedding)
  expect grade_by_title(tab) == grade
}

test "the player's work never changes the grade" {
  set_time_limit(120s)
  tab = open_tab("/?wedding=9")
  expect grade_by_title(tab) == "Tricky"
  while not tab.is_visible("Pinned together") { follow_hint(tab) }
  expect grade_by_title(tab) == "Tricky"
  finish_by_hints(tab)
  expect grade_by_title(tab) == "Tricky"
}

test "the rules open, explain the grades, and close" {
  tab = open_tab("/")
  tab.click("Rules")
  expect tab.is_visible("How to join two quilts")
  expect tab.texts(css(".grades dt")) == ["Gentle", "Middling", "Tricky"]
  expect tab.texts(css(".grades dd")) == [
    "Plain steps join the whole quilt.",
    "They leave two or three overlaps open.",
    "They leave four or more.",
  ]
  tab.click("Thread the needle")
  expect not tab.is_visible("How to join two quilts")
}

// Park's own rules settle a tree at A2 and a heart at C2, but only by looking ahead.
test "where the plain steps run out short of a settled square, the rules say why" {
  tab = open_tab("/")
  go_to(tab, "tricky-cradle-999999")
  for _ in 0..8 { follow_hint(tab) }
  expect grade_by_title(tab) == "Tricky" and tab.is_visible("4 of 6 still open")
  expect advice(tab).starts_with("The plain steps have run out.")
  expect tab.is_visible("Park A2: empty") and tab.is_visible("Park C2: empty")
  tab.click("Rules")
  expect tab.has_text(css(".help"), "sewing a square where only one motif fits")
  expect tab.has_text(
    css(".help"),
    "Looking further ahead isn’t a plain step. It can settle more squares, and can make a wedding easier than its grade.",
  )
}

test "the rules say what crossing off clashes does, when it's disabled and what it can cost" {
  tab = open_tab("/")
  tab.click("Rules")
  expect tab.has_text(css(".help"), "“Cross off clashes” crosses off every open overlap where two")
  expect tab.has_text(css(".help"), "It’s disabled while a ban or a count is marked as broken")
  expect tab.has_text(css(".help"), "a wrong square can cost you the right overlap")
}

test "the largest charts fit a phone and a tablet" {
  tab = open_tab("/?wedding=9")
  for width in [340, 390, 768, 1000] {
    tab.resize(width, 800)
    expect not tab.overflows_horizontally(css("html"))
    expect tab.bounding_box(css("#right-F6")).width >= 32.0
  }
}

test "no run of random presses breaks the page" {
  set_time_limit(120s)
  tab = open_tab("/?wedding={each(1, 5, 8)}")
  tab.run_random_steps(50)
  expect tab.is_visible("Two Quilts, One Wedding")
}

// Whether something on the bench is in the window, and clear of the advice and the toolbar. The
// advice counts as lying across the whole bench, unless it's wholly beside it.
fn is_in_sight(tab: BrowserTab, box: BoundingBox) -> Bool {
  [bench, card, toolbar] = tab.bounding_boxes(css(".bench, .advice, .toolbar")) else return false
  floor = if bench.x + bench.width <= card.x { toolbar.y } else { card.y }
  box.y >= -1.0 and box.y + box.height <= floor + 1.0
}

fn is_all_in_sight(tab: BrowserTab, selector: Str) -> Bool {
  boxes = tab.bounding_boxes(css(selector))
  not boxes.is_empty() and boxes.all(box => is_in_sight(tab, box))
}

test "on a phone, one press shows the map or either chart, and keeps the overlap that's tried" {
  tab = open_tab("/?wedding=9")
  tab.resize(390, 700)
  expect not is_all_in_sight(tab, ".map")
  tab.click("Go to the map")
  expect is_all_in_sight(tab, ".map, .map *:is(button, span)")
  expect ["Cross it off", "Cross off clashes"].all(it => is_in_sight(tab, tab.bounding_box(it)))
  tab.click("4 columns, 2 rows up")
  tab.click("Go to the Quill chart")
  expect is_all_in_sight(tab, "#right-chart :is(.square, .count)")
  expect is_all_in_sight(tab, "#right-D4.clash")
  tab.click("Go to the Bell chart")
  expect is_all_in_sight(tab, "#left-chart :is(.square, .count)")
  expect is_all_in_sight(tab, "#left-F2.clash")
  expect tab.attribute("4 columns, 2 rows up", "aria-pressed") == "true"
  expect tab.address() == "/?wedding=9" and tab.is_disabled("Undo")
}

test "the map and each chart are one press away, wherever a small window is scrolled to" {
  set_time_limit(240s)
  (width, height) = each((320, 568), (360, 600), (667, 375), (844, 340), (900, 700))
  tab = open_tab("/?wedding=9")
  tab.resize(width, height)

  // A phone that's held sideways has no room for a whole chart.
  rows = if height < 400 { ":is(h2, [id$='1'])" } else { ":is(h2, .square, .count)" }
  for (label, id, parts) in [
    ("Go to the Bell chart", "#left-chart", rows),
    ("Go to the map", "#map", ":is(button, span)"),
    ("Go to the Quill chart", "#right-chart", rows),
  ] {
    for scrolled in [0.0, 450.0, 3000.0] {
      tab.scroll_by(css(".toolbar"), 0.0, -3000.0)
      tab.scroll_by(css(".toolbar"), 0.0, scrolled)
      button = tab.bounding_box(label)
      expect 0.0 <= button.y <= F64(height) - button.height
      expect 0.0 <= button.x <= F64(width) - button.width
      tab.click(label)
      expect is_all_in_sight(tab, "{id} {parts}") and tab.is_focused(css(id))
    }
  }
}

// Small phones that are held sideways, less the browser's bars.
const low_windows: List<(Int, Int)> = [(667, 331), (640, 336), (568, 320), (740, 304)]

test "on a small phone that's held sideways, Map shows every tile and both buttons" {
  set_time_limit(120s)
  (wedding, tiles, left_open) = each((1, 6, 4), (4, 10, 5), (9, 15, 7))
  tab = open_tab("/?wedding={wedding}")
  for (width, height) in low_windows {
    tab.resize(width, height)
    tab.click("Go to the map")
    expect tab.count(css("#map button")) == tiles + 2 and is_all_in_sight(tab, "#map button")
    tab.click("Cross off clashes")
    expect tab.is_visible("{left_open} of {tiles} still open")
    tab.click("Undo")
  }
}

test "a window that has the map between the charts has no buttons for going to them" {
  tab = open_tab("/?wedding=9")
  tab.resize(959, 700)
  expect tab.is_visible("Go to the map")
  tab.resize(960, 700)
  expect not tab.is_visible("Go to the map")
}

test "in a short window, Tab doesn't go to an overlap that's behind the toolbar" {
  tab = open_tab("/?wedding=9")
  tab.resize(1280, 560)
  tab.press_in(css("#left-A1"), "tab")
  for _ in 0..14 { tab.press("tab") }
  expect tab.is_focused("2 columns, 2 rows down")
  expect is_in_sight(tab, tab.bounding_box(css(":focus")))
}

test "on a phone that's held sideways, a hint doesn't scroll its square out of the window" {
  tab = open_tab("/?wedding=9")
  tab.resize(844, 340)
  tab.press("h")
  while tab.count(css("#left-F1.hinted")) == 0 {
    tab.click(css(".hint .primary"))
    tab.press("h")
  }

  expect is_in_sight(tab, tab.bounding_box(css("#left-F1.hinted")))
}

test "on a small phone that's held sideways, a long hint leaves all of its square in sight" {
  set_time_limit(120s)
  tab = open_tab("/?wedding=9")
  tab.resize(667, 331)
  for _ in 0..40 { follow_hint(tab) }
  tab.click("Hint")
  expect tab.is_visible("Bell F5 has to be a star.") and is_all_in_sight(tab, "#left-F5")
}

// A small laptop, a tablet, and phones held each way.
const windows: List<(Int, Int)> =
  [(1280, 560), (900, 700), (844, 340), (667, 375), (360, 600)] + low_windows

test "whatever has the focus on the bench is in sight, in any window" {
  set_time_limit(240s)
  tab = open_tab("/?wedding={each(1, 9)}")
  (width, height) = each(windows)
  tab.resize(width, height)

  // With an overlap being tried, the map's own buttons take the focus too.
  tab.press_in("2 columns, level", "enter")
  tab.press_in("Rules", "tab")
  while tab.count(css(".bench :focus")) == 1 {
    expect is_in_sight(tab, tab.bounding_box(css(":focus")))
    if tab.count(css(".square:focus")) == 1 {
      for key in "down down down down down up up up up up".words() {
        tab.press(key)
        expect is_in_sight(tab, tab.bounding_box(css(":focus")))
      }
    }

    tab.press("tab")
  }

  expect tab.is_focused("Choose hearts")
}

test "every hint has a square of its own in sight, in any window" {
  set_time_limit(240s)
  tab = open_tab("/?wedding={each(1, 9)}")
  (width, height) = each(windows)
  tab.resize(width, height)
  while tab.count(css(".toolbar")) == 1 {
    tab.press("h")
    expect tab.bounding_boxes(css(".hinted")).any(box => is_in_sight(tab, box))
    tab.click(css(".hint .primary"))
  }
}

fn is_within(inner: BoundingBox, outer: BoundingBox) -> Bool {
  outer.x - 1.0 <= inner.x <= outer.x + outer.width - inner.width + 1.0
    and outer.y - 1.0 <= inner.y <= outer.y + outer.height - inner.height + 1.0
}

// Asks for a hint from the far end of the page. Its square and the map have to be in sight in turn,
// with every button in the window, and its last words a scroll away at most.
fn expect_room_for_all(tab: BrowserTab, window: BoundingBox) {
  tab.scroll_by(css(".toolbar"), 0.0, 3000.0)
  tab.click("Hint")
  expect tab.bounding_boxes(css(".hinted")).any(box => is_in_sight(tab, box))
  tab.click("Go to the map")
  expect is_all_in_sight(tab, "#map button") and not tab.overflows_horizontally(css("html"))
  expect tab.bounding_boxes(css(".hint, .dock button")).all(box => is_within(box, window))
  expect tab.bounding_boxes(css(".toolbar button")).all(box => min(box.width, box.height) >= 40.0)
  words = css(".hint > :first-child")
  tab.scroll_by(words, 0.0, 500.0)
  expect is_within(tab.bounding_box(css(".hint p:last-child")), tab.bounding_box(words))
  tab.click("Thanks")
}

test "in any window of a phone that's held sideways, the advice and the toolbar leave room for all" {
  set_time_limit(240s)

  // A wrong square at the head of the page, a long hint to sew, and the album's longest hint.
  (wedding, followed, hearts, begins) = each(
    (1, 0, "left-B1", "The quilt can’t be finished with the heart at Hale B1."),
    (9, 40, "", "Bell F5 has to be a star."),
    (6, 17, "", "This overlap lays Byrne A3 on Nair D5"),
  )
  tab = open_tab("/?wedding={wedding}")
  for _ in 0..followed { follow_hint(tab) }
  sew(tab, "hearts", hearts)
  tab.click("Hint")
  expect advice(tab).starts_with(begins)
  tab.click("Thanks")

  var sizes = List<(Int, Int)>(), rng = random.new(wedding)
  sizes.extend(low_windows + [(560, 280), (560, 463), (959, 280), (959, 463)])
  for _ in 0..8 { sizes.push((560 + rng.below(400), 280 + rng.below(184))) }
  for (width, height) in sizes {
    tab.resize(width, height)
    expect_room_for_all(tab, BoundingBox { x: 0.0, y: 0.0, width: F64(width), height: F64(height) })
  }
}

test "the sideways layout is for windows from 560 to 959 px wide and under 464 px high" {
  tab = open_tab("/?wedding=9")
  for (width, height, are_stacked, has_column) in [
    (844, 463, true, true),
    (560, 400, true, true),
    (959, 400, true, true),
    (844, 464, false, false),
    (960, 400, false, false),
    (559, 400, true, false),
  ] {
    tab.resize(width, height)
    [left, right, card] = tab.bounding_boxes(css(".chart, .advice")) else panic("a part is missing")
    expect (left.y + left.height <= right.y) == are_stacked
    expect (left.x + left.width <= right.x) == not are_stacked
    expect (right.x + right.width <= card.x) == has_column
  }
}
