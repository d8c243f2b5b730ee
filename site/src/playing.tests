// Helpers for page tests, which act and read as a player would.
import test_tabs { BrowserTab, becomes_true, css, open_blank_tab }

// Opens the page in a browser that has this text saved.
pub fn open_with_saved(text: Str) -> BrowserTab {
  tab = open_blank_tab()
  tab.store(:local, "two-quilts", text)
  tab.visit("/")
  wait_for_charts(tab)
  tab
}

pub fn go_to(tab: BrowserTab, wedding: Str) {
  tab.visit("/?wedding={wedding}")
  wait_for_charts(tab)
}

pub fn wait_for_charts(tab: BrowserTab) {
  wait_while_fetching(tab)
  expect tab.count(css("h1")) == 1
}

// For a link that may name no wedding, and so bring no charts.
pub fn wait_while_fetching(tab: BrowserTab) {
  expect becomes_true(30s, () => not tab.has_text(css("main"), "fetching their charts"))
}

// Sews a motif on squares such as "left-C1 right-A3".
pub fn sew(tab: BrowserTab, motifs: Str, squares: Str) {
  tab.click("Choose {motifs}")
  for square in squares.words() { tab.click(css("#{square}")) }
}

pub fn cross_off(tab: BrowserTab, overlaps: [Str]) {
  for overlap in overlaps {
    tab.click(overlap)
    tab.click("Cross it off")
  }
}

// Leaves the first wedding's map with just the two level overlaps. The wider one is right.
pub fn cross_off_slipped(tab: BrowserTab) {
  cross_off(tab, ["3 columns, 1 row up", "2 columns, 1 row up"])
  cross_off(tab, ["3 columns, 1 row down", "2 columns, 1 row down"])
}

pub fn pin_rightly(tab: BrowserTab) {
  cross_off_slipped(tab)
  cross_off(tab, ["2 columns, level"])
}

// Leaves the first wedding wanting only a star at Hale A4.
pub fn nearly_finish(tab: BrowserTab) {
  pin_rightly(tab)
  sew(tab, "hearts", "left-C1 right-C1 right-D3 left-B4")
  sew(tab, "stars", "left-A2 right-B2 left-D3")
  sew(tab, "moons", "right-C2")
  sew(tab, "trees", "right-D1")
}

pub fn finish(tab: BrowserTab) {
  nearly_finish(tab)
  sew(tab, "stars", "left-A4")
}

pub fn follow_hint(tab: BrowserTab) {
  tab.click("Hint")
  tab.click(css(".hint .primary"))
}

// Follows hints until one isn't a plain step, and waves that away. Returns how many were followed.
pub fn follow_plain_hints(tab: BrowserTab) -> Int {
  var followed = 0
  while tab.is_visible("Hint") {
    tab.click("Hint")
    if not (tab.is_visible("Sew it for me") or advice(tab).starts_with("This overlap lays the ")) {
      tab.click("Thanks")
      break
    }

    tab.click(css(".hint .primary"))
    followed += 1
  }

  followed
}

pub fn finish_by_hints(tab: BrowserTab) {
  while tab.is_visible("Hint") { follow_hint(tab) }
}

// Looks in the album, and reads the cards that come after "A new couple", with a list for each
// size.
pub fn invented_cards(tab: BrowserTab) -> List<List<Text>> {
  tab.click("Album")
  cards = [1, 2, 3].map(n => tab.texts(css(".album section:nth-of-type({n}) .new ~ a")))
  expect tab.count(css(".album a")) == 9 + cards.sum(it => it.size)
  tab.click("Close")
  cards
}

pub fn grade_by_title(tab: BrowserTab) -> Text { tab.texts(css("h1 + .grade")).join("") }

pub fn advice(tab: BrowserTab) -> Text { tab.texts(css(".advice")).join("") }

// The initial of the block that's drawn inside an element, or a dot if there's none.
pub fn block_in(tab: BrowserTab, selector: Str) -> Text {
  block = css("{selector} .block")
  if tab.count(block) == 0 { return "." }
  name = tab.attribute(block, "data-motif") else panic("a block has a motif")
  name.first_bytes(1).upper_ascii()
}

// Reads a chart's drawing, with a word for each row.
pub fn drawn(tab: BrowserTab, side: Str, layer: Str = "cloth", length: Int = 4) -> Text {
  var rows = List<Text>()
  for row in 1..=length {
    letters = ["A", "B", "C", "D", "E", "F"][..length]
    rows.push(letters.map(column => block_in(tab, "#{side}-{column}{row} .{layer}")).join(""))
  }

  rows.join(" ")
}

// Reads a chart of four by four from an <svg>, by where each block is drawn.
pub fn patchwork(tab: BrowserTab, selector: Str) -> Text {
  steps = [0, 60, 120, 180]
  steps
    .map(
      y => steps.map(x => block_in(tab, "{selector} > [transform='translate({x} {y})']")).join("")
    )
    .join(" ")
}

pub fn middle(tab: BrowserTab, selector: Str) -> (F64, F64) {
  box = tab.bounding_box(css(selector))
  (box.x + box.width / 2.0, box.y + box.height / 2.0)
}

// Reads an SVG <rect> as "x y width height".
pub fn rectangle(tab: BrowserTab, selector: Str) -> Text {
  ["x", "y", "width", "height"].map(name => tab.attribute(css(selector), name) else "0").join(" ")
}
