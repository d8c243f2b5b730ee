import test_tabs { open_tab }
import ./playing { cross_off, drawn, sew }

with test_tabs

test "work outlasts a reload" {
  tab = open_tab("/")
  sew(tab, "hearts", "left-C1")
  cross_off(tab, ["2 columns, level"])
  tab.reload()
  expect drawn(tab, "left") == "T.H. .... TS.. ..MH"
  expect tab.is_visible("2 columns, level, crossed off")
}

test "two tabs sew one quilt, and neither can undo the other's work" {
  (one, other) = (open_tab("/"), open_tab("/"))
  sew(one, "hearts", "left-C1")
  sew(other, "stars", "left-A2")
  expect one.is_disabled("Undo")
  sew(one, "hearts", "left-D1")
  expect drawn(other, "left") == "T.HH S... TS.. ..MH"
}

test "saved work that can't be read gives a fresh start" {
  tab = open_tab("/")
  tab.store(:local, "two-quilts", `{"works": {"1": {"crossed": [{"down": 99, "across": 1}]}}}`)
  tab.reload()
  sew(tab, "hearts", "left-C1")
  expect drawn(tab, "left") == "T.H. .... TS.. ..MH" and tab.is_visible("6 of 6 still open")
}
