import test_tabs { BrowserTab, css, open_tab }
import ../playing { drawn, pin_rightly, sew }
import ../rules/samples { first_puzzle }

with test_tabs

test "chalk rules a motif out without sewing it, and a second press rubs it out" {
  tab = open_tab("/")
  tab.click("Rule out")
  sew(tab, "moons", "left-A1 left-B1 left-C1 left-C1")
  expect drawn(tab, "left", layer: "chalk") == ".M.. .... .... ...."
  expect drawn(tab, "left") == "T... .... TS.. ..MH"
  tab.click("Unpick")
  tab.click("Hale B1: empty, not a moon")
  expect tab.count(css(".chalk")) == 0
}

test "a right click chalks, and the pins carry chalk across" {
  tab = open_tab("/")
  tab.click("Choose trees")
  tab.right_click("Okafor B2: empty")
  expect drawn(tab, "left", layer: "chalk") == ".... .... .... ...."
  pin_rightly(tab)
  tab.right_click("Hale C2: empty, not a tree")
  expect tab.count(css(".chalk")) == 0
}

test "a hint points out chalk that rules out the right motif" {
  tab = open_tab("/")
  tab.right_click("Hale C1: empty")
  tab.click("Hint")
  expect tab.is_visible("Your chalk rules out a heart at Hale C1, but one can go there.")
  tab.click("Rub it out for me")
  expect tab.count(css(".chalk")) == 0
}

test "pointing at a shared square marks its twin" {
  tab = open_tab("/")
  tab.click("2 columns, 1 row up")
  tab.hover(css("#left-D1"))
  expect tab.attribute(css(".echo"), "id") == "right-B2"
  tab.hover(css("#left-A1"))
  expect tab.count(css(".echo")) == 0
}

test "a twin's mark goes when the pointer leaves the chart" {
  tab = open_tab("/")
  tab.click("2 columns, 1 row up")
  tab.hover(css("#right-B2"))
  expect tab.attribute(css(".echo"), "id") == "left-D1"
  tab.hover("Hint")
  expect tab.count(css(".echo")) == 0
}

test "the scissors rub out all of a square's chalk, and no other square's" {
  tab = open_tab("/")
  tab.click("Rule out")
  for motifs in ["hearts", "stars", "trees", "moons"] { sew(tab, motifs, "left-B1 left-C1") }
  tab.click("Unpick")
  tab.click(css("#left-B1"))
  expect tab.count(css("#left-B1 .chalk")) == 0 and tab.count(css("#left-C1 .chalk")) == 4
}

test "the arrows mark a shared square's twin, until the focus leaves the chart" {
  tab = open_tab("/")
  tab.press_in("2 columns, 1 row up", "enter")
  tab.press_in(css("#left-C1"), "right")
  expect tab.count(css(".echo")) == 1 and tab.count(css("#right-B2.echo")) == 1
  tab.press("tab")
  expect tab.count(css(".echo")) == 0
}

// The id and the classes of each square, which say all that's marked on it.
fn marks(tab: BrowserTab) -> List<Text> {
  square_ids().map(id => "{id} {tab.attribute(css(id), "class") else ""}")
}

fn square_ids() -> List<Text> {
  first_puzzle().pair.places().map(place => "#{place.side.name}-{place.square.name()}")
}

test "the focus on a square shows all that the pointer on it does" {
  set_time_limit(120s)
  (mouse, keyboard) = (open_tab("/"), open_tab("/", browser: "other"))
  overlap = each("3 columns, 1 row up", "2 columns, 1 row down")
  mouse.click(overlap)
  keyboard.press_in(overlap, "enter")
  for id in square_ids() {
    mouse.hover(css(id))
    keyboard.focus(css(id))
    expect marks(keyboard) == marks(mouse)
  }
}
