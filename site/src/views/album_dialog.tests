import test_tabs { becomes_true, css, open_tab }
import ../playing { finish, finish_by_hints, patchwork, rectangle }

with test_tabs

test "the album marks the open wedding, shows its charts as given, and closes" {
  tab = open_tab("/?wedding=2")
  tab.click("Album")
  expect tab.texts(css("[aria-current] span")) == ["Mira & Owen"]
  expect patchwork(tab, "[aria-current] svg") == "S..H H... .S.. H..."
  expect patchwork(tab, "[aria-current] svg > g:last-child") == ".TH. ..T. ..S. ...S"
  tab.click("Close")
  expect tab.count(css("dialog")) == 0
}

test "a quilt stays joined in the album when it's unpicked, and when another is joined" {
  tab = open_tab("/?wedding=3")
  finish_by_hints(tab)
  tab.click("Unpick it all")
  tab.visit("/?wedding=1")
  finish(tab)
  tab.click("Album")
  expect tab.texts(css("a small"))[..3] == ["Joined", "Waiting", "Joined"]
  expect rectangle(tab, "a[href$='=3'] .side-right") == "120 -60 240 240"
  expect tab.attribute(css("a[href$='=3'] svg > g:last-child"), "transform") == "translate(120 -60)"
}

test "each new couple is another one, and closes the album" {
  tab = open_tab("/")
  for _ in 0..2 {
    before = tab.address()
    tab.click("Album")
    tab.click("A new couple, cradle size")
    expect becomes_true(30s, () => tab.is_visible("Hint"))
    expect tab.address() != before and tab.count(css("dialog")) == 0
  }
}

test "the album marks no wedding as open under a link to none" {
  tab = open_tab("/?wedding=99")
  tab.click("Album")
  expect tab.is_visible("The wedding album") and tab.count(css("[aria-current]")) == 0
}

test "the album marks just the wedding that's showing, whatever the link" {
  tab = open_tab("/?wedding={each("1", "09", "0", "10", "", "cradle-0", "cradle-x", "king-1")}")
  expect becomes_true(30s, () => not tab.has_text(css("main"), "fetching their charts"))
  showing = tab.texts(css("h1"))
  tab.click("Album")
  listed = tab.texts(css("a span"))
  expect tab.texts(css("[aria-current] span")) == showing.filter(title => listed.has(title))
}
