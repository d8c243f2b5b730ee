import test_tabs { css, open_tab }
import ./playing { drawn }

with test_tabs

test "the arrows move about a chart, and stop at its edge" {
  tab = open_tab("/")
  tab.focus(css("#left-A1"))
  for key in "up right 2 enter right right right right down 4 space r down enter".words() {
    tab.press(key)
  }

  expect drawn(tab, "left") == "TS.. ...M TS.. ..MH"
  expect tab.is_focused("Hale D3: empty, not a moon")
}

test "Tab leaves a chart for the map, where X crosses off" {
  tab = open_tab("/")
  tab.focus(css("#left-B2"))
  for key in ["tab", "enter", "x"] { tab.press(key) }
  expect tab.is_focused("3 columns, 1 row up, crossed off")
  tab.press("ctrl+z")
  expect tab.is_visible("6 of 6 still open")
  tab.press("ctrl+shift+z")
  tab.press("h")
  expect tab.is_visible("5 of 6 still open") and tab.is_visible("Thanks")
}

test "keys do nothing while the album is open" {
  tab = open_tab("/")
  tab.click("2 columns, level")
  tab.click("Album")
  tab.press("x")
  tab.press("escape")
  expect tab.is_visible("6 of 6 still open")
}
