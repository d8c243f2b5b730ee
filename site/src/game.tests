import test_tabs { css, open_tab }
import ./playing { cross_off, drawn, pin_rightly, sew }

with test_tabs

test "Undo and Redo go through sewing, crossing off and restarting" {
  tab = open_tab("/")
  sew(tab, "hearts", "left-C1")
  cross_off(tab, ["2 columns, level"])
  tab.click("Restart")
  expect tab.is_visible("6 of 6 still open") and tab.is_disabled("Restart")
  tab.click("Undo")
  expect tab.is_visible("5 of 6 still open")
  tab.click("Undo")
  tab.click("Undo")
  expect drawn(tab, "left") == "T... .... TS.. ..MH" and tab.is_disabled("Undo")
  tab.click("Redo")
  expect drawn(tab, "left") == "T.H. .... TS.. ..MH" and tab.is_visible("6 of 6 still open")
}

test "a press that changes nothing isn't a step to undo" {
  tab = open_tab("/")
  sew(tab, "hearts", "left-A1")
  tab.click("2 columns, level")
  expect tab.is_disabled("Undo")
}

test "an overlap that Redo crosses off is no longer being tried" {
  tab = open_tab("/")
  pin_rightly(tab)
  tab.click("Undo")
  tab.click("2 columns, level")
  tab.click("Redo")
  expect tab.is_disabled("Cross it off") and tab.count(css(".tracing")) == 0
}

test "Undo goes back a thousand moves, and no further" {
  set_time_limit(240s)
  tab = open_tab("/")
  for _ in 0..1001 { tab.click(css("#left-C1")) }
  for _ in 0..1000 { tab.click("Undo") }
  expect tab.is_disabled("Undo") and tab.is_visible("Hale C1: heart")
}
