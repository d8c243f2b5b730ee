// Helpers for page tests, which act and read as a player would.
import test_tabs { BrowserTab, css }

// Sews a motif on squares such as "left-C1 right-A3".
pub fn sew(tab: BrowserTab, motifs: Str, squares: Str) {
  tab.click("Choose {motifs}")
  for square in squares.words() { tab.click(css("#{square}")) }
}

// The initial of the block that's drawn inside an element, or a dot if there's none.
pub fn block_in(tab: BrowserTab, selector: Str) -> Text {
  block = css("{selector} .block")
  if tab.count(block) == 0 { return "." }
  name = tab.attribute(block, "data-motif") else panic("a block has a motif")
  name.first_bytes(1).upper_ascii()
}

// Reads a chart's drawing, with a word for each row.
pub fn drawn(tab: BrowserTab, side: Str, layer: Str = "cloth", length: Int = 4) -> Text {
  var rows = List<Text>()
  for row in 1..=length {
    letters = ["A", "B", "C", "D", "E", "F"][..length]
    rows.push(letters.map(column => block_in(tab, "#{side}-{column}{row} .{layer}")).join(""))
  }

  rows.join(" ")
}
