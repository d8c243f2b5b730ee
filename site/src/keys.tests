import test_tabs { css, open_tab }
import ./playing { drawn }

with test_tabs

test "the arrows move about a chart, and stop at its edge" {
  tab = open_tab("/")
  tab.focus(css("#left-A1"))
  for key in "up right 2 enter right right right right down 4 space r down enter".words() {
    tab.press(key)
  }

  expect drawn(tab, "left") == "TS.. ...M TS.. ..MH"
  expect tab.is_focused("Hale D3: empty, not a moon")
}

test "Tab leaves a chart for the map, where X crosses off" {
  tab = open_tab("/")
  tab.focus(css("#left-B2"))
  for key in ["tab", "enter", "x"] { tab.press(key) }
  expect tab.is_focused("3 columns, 1 row up, crossed off")
  tab.press("ctrl+z")
  expect tab.is_visible("6 of 6 still open")
  tab.press("ctrl+shift+z")
  tab.press("h")
  expect tab.is_visible("5 of 6 still open") and tab.is_visible("Thanks")
}

test "keys do nothing while the album is open" {
  tab = open_tab("/")
  tab.click("2 columns, level")
  tab.click("Album")
  tab.press("x")
  tab.press("escape")
  expect tab.is_visible("6 of 6 still open")
}

test "each arrow goes its own way" {
  tab = open_tab("/")
  tab.focus(css("#right-B2"))
  for (key, square) in [
    ("left", "A2"), ("left", "A2"), ("up", "A1"), ("right", "B1"), ("down", "B2"),
  ] {
    tab.press(key)
    expect tab.is_focused(css("#right-{square}"))
  }
}

test "an arrow with Alt, Ctrl or Cmd leaves the focus where it is" {
  tab = open_tab("/")
  tab.focus(css("#left-C2"))
  for key in ["alt+left", "alt+right", "ctrl+left", "meta+left"] {
    tab.press(key)
    expect tab.is_focused(css("#left-C2"))
  }

  tab.press("left")
  expect tab.is_focused(css("#left-B2"))
}

test "each digit picks up the tool in its place" {
  tab = open_tab("/")
  for (key, tool) in [
    ("5", "Unpick"), ("4", "Choose moons"), ("3", "Choose trees"), ("2", "Choose stars"),
    ("1", "Choose hearts"),
  ] {
    tab.press(key)
    expect tab.attribute(tool, "aria-pressed") == "true"
  }
}

test "keys don't change a wedding that's out of sight" {
  tab = open_tab("/?wedding=99")
  tab.click("Album")
  tab.click(css("a", showing: "Ada & Tunde"))
  tab.click("Hale C1: empty")
  tab.back()
  tab.press("ctrl+z")
  tab.forward()
  expect drawn(tab, "left") == "T.H. .... TS.. ..MH"
}

test "Tab still reaches a chart that's smaller than the last" {
  tab = open_tab("/?wedding=9")
  tab.focus(css("#left-F6"))
  tab.click("Album")
  tab.click(css("a", showing: "Ada & Tunde"))
  expect tab.attribute(css(".side-left .square[tabindex='0']"), "id") == "left-A1"
}

test "Tab comes back to the square that it left" {
  tab = open_tab("/")
  tab.focus(css("#left-B2"))
  tab.press("tab")
  tab.press("shift+tab")
  expect tab.is_focused(css("#left-B2"))
}

test "the rules list every key" {
  tab = open_tab("/")
  tab.click("Rules")
  tab.click("Keys")
  expect commands.all(command => tab.has_text(css("details"), command.label))
}
