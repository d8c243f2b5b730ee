// Helpers for layout.tests, which measure what a player can see.
import test_tabs { BoundingBox, BrowserTab, css }

// Whether something on the bench is in the window, and clear of the advice and the toolbar. The
// advice counts as lying across the whole bench, unless it's wholly beside it. `slack` allows for a
// scroll that was rounded to a whole pixel.
pub fn is_in_sight(tab: BrowserTab, box: BoundingBox, slack: F64 = 1.0) -> Bool {
  [bench, card, toolbar] = tab.bounding_boxes(css(".bench, .advice, .toolbar")) else return false
  floor = if bench.x + bench.width <= card.x { toolbar.y } else { card.y }
  box.y >= -slack and box.y + box.height <= floor + slack
}

pub fn is_all_in_sight(tab: BrowserTab, selector: Str) -> Bool {
  boxes = tab.bounding_boxes(css(selector))
  not boxes.is_empty() and boxes.all(box => is_in_sight(tab, box))
}

pub fn is_within(inner: BoundingBox, outer: BoundingBox) -> Bool {
  outer.x - 1.0 <= inner.x <= outer.x + outer.width - inner.width + 1.0
    and outer.y - 1.0 <= inner.y <= outer.y + outer.height - inner.height + 1.0
}
