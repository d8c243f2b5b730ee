import json
import test_tabs { css, open_tab }
import ../playing {
  finish, finish_by_hints, follow_hint, go_to, grade_by_title, invented_cards, open_with_saved,
  patchwork, rectangle, sew, wait_for_charts, wait_while_fetching,
}
import ../rules/saving { begun, saved_text }

with test_tabs

test "the album marks the open wedding, shows its charts as given, and closes" {
  tab = open_tab("/?wedding=2")
  tab.click("Album")
  expect tab.texts(css("[aria-current] span")) == ["Mira & Owen"]
  expect patchwork(tab, "[aria-current] svg") == "S..H H... .S.. H..."
  expect patchwork(tab, "[aria-current] svg > g:last-child") == ".TH. ..T. ..S. ...S"
  tab.click("Close")
  expect tab.count(css("dialog")) == 0
}

test "the album's nine cards give their grades" {
  tab = open_tab("/")
  tab.click("Album")
  expect tab.texts(css(".album a .grade")).join(" ")
    == "Gentle Gentle Middling Middling Middling Tricky Gentle Middling Tricky"
}

test "a quilt stays joined in the album when it's unpicked, and when another is joined" {
  tab = open_tab("/?wedding=3")
  finish_by_hints(tab)
  tab.click("Unpick it all")
  tab.visit("/?wedding=1")
  finish(tab)
  tab.click("Album")
  expect tab.texts(css("a small"))[..3] == ["Joined", "Waiting", "Joined"]
  expect rectangle(tab, "a[href$='=3'] .side-right") == "120 -60 240 240"
  expect tab.attribute(css("a[href$='=3'] svg > g:last-child"), "transform") == "translate(120 -60)"
}

test "each size offers a new couple of each grade, in one press" {
  set_time_limit(120s)
  (section, size, tiles) = each((1, "cradle", 6), (2, "single", 10), (3, "double", 15))
  label = each("Gentle", "Middling", "Tricky")
  tab = open_tab("/")
  tab.click("Album")
  tab.click(css(".album section:nth-of-type({section}) .new button", text: label))
  expect tab.address().starts_with("/?wedding={label.lower_ascii()}-{size}-")
  wait_for_charts(tab)
  expect grade_by_title(tab) == label and tab.count(css(".tile")) == tiles
}

test "each new couple is another one, and closes the album" {
  tab = open_tab("/")
  for _ in 0..2 {
    before = tab.address()
    tab.click("Album")
    tab.click("A new couple, middling, cradle size")
    wait_for_charts(tab)
    expect tab.is_visible("Hint")
    expect tab.address() != before and tab.count(css("dialog")) == 0
  }
}

test "the album marks no wedding as open under a link to none" {
  tab = open_tab("/?wedding=99")
  tab.click("Album")
  expect tab.is_visible("The wedding album") and tab.count(css("[aria-current]")) == 0
}

test "the album marks just the wedding that's showing, whatever the link" {
  tab = open_tab("/?wedding={each("1", "09", "0", "10", "", "cradle-0", "cradle-x", "king-1")}")
  wait_while_fetching(tab)
  showing = tab.texts(css("h1"))
  tab.click("Album")
  listed = tab.texts(css("a span"))
  expect tab.texts(css("[aria-current] span")) == showing.filter(title => listed.has(title))
}

test "a new couple that was begun has a card, which leads back to the work" {
  tab = open_tab("/")
  go_to(tab, "cradle-7")
  follow_hint(tab)
  go_to(tab, "1")
  sew(tab, "hearts", "left-C1")
  tab.reload()
  expect invented_cards(tab) == [["Pia & Greta No. 7 Begun"], [], []]
  tab.click("Album")
  expect tab.texts(css("[aria-current]")) == ["Ada & Tunde Gentle Begun"]
  tab.click(css("a", showing: "Pia & Greta"))
  wait_for_charts(tab)
  expect tab.address() == "/?wedding=cradle-7" and tab.count(css("dialog")) == 0
  expect tab.is_visible("5 of 6 still open")
  tab.click("Album")
  expect tab.texts(css("[aria-current]")) == ["Pia & Greta No. 7 Begun"]
}

test "the new couple that was last worked on comes first, and a look changes nothing" {
  set_time_limit(120s)
  (pia, nell) = ("Pia & Greta No. 7 Begun", "Nell & Ravi No. 0 Begun")
  tab = open_tab("/")
  for wedding in ["cradle-7", "cradle-0"] {
    go_to(tab, wedding)
    follow_hint(tab)
  }

  expect invented_cards(tab) == [[nell, pia], [], []]
  go_to(tab, "cradle-7")
  expect invented_cards(tab) == [[nell, pia], [], []]
  follow_hint(tab)
  expect invented_cards(tab) == [[pia, nell], [], []]
  go_to(tab, "single-12")
  expect invented_cards(tab) == [[pia, nell], [], []]
}

test "one number at two grades and at none is three weddings, each with its own card" {
  set_time_limit(120s)
  (plain, tricky, gentle) =
    ("Pia & Greta No. 7", "Pia & Greta No. 7 Tricky", "Pia & Greta No. 7 Gentle")
  tab = open_tab("/")
  for wedding in ["gentle-cradle-7", "tricky-cradle-7", "cradle-7"] {
    go_to(tab, wedding)
    expect tab.is_disabled("Restart")
    follow_hint(tab)
  }

  tab.reload()
  expect invented_cards(tab) == [["{plain} Begun", "{tricky} Begun", "{gentle} Begun"], [], []]
  tab.click("Album")
  tab.click(css("a[href$='=tricky-cradle-7']"))
  wait_for_charts(tab)
  finish_by_hints(tab)
  expect invented_cards(tab) == [["{tricky} Joined", "{plain} Begun", "{gentle} Begun"], [], []]
  tab.click("A new couple")
  expect tab.address().starts_with("/?wedding=tricky-cradle-")
}

test "a new couple's card goes at a Restart, unless they were ever joined" {
  tab = open_tab("/")
  go_to(tab, "cradle-7")
  follow_hint(tab)
  tab.click("Restart")
  expect invented_cards(tab) == [[], [], []]
  tab.click("Undo")
  expect invented_cards(tab) == [["Pia & Greta No. 7 Begun"], [], []]
  finish_by_hints(tab)
  expect invented_cards(tab) == [["Pia & Greta No. 7 Joined"], [], []]
  tab.click("Unpick it all")
  expect invented_cards(tab) == [["Pia & Greta No. 7 Joined"], [], []]
}

test "new couples that an older page saved have cards, and a key that names no wedding has none" {
  works = begun(["cradle-7", "king-3"])
  tab = open_with_saved(saved_text(works, joined: `["double-7"]`, latest: `"1"`))
  expect invented_cards(tab) == [["Pia & Greta No. 7 Begun"], [], ["Pia & Greta No. 7 Joined"]]
}

test "a key that's spelled as the page never saves it adds no card" {
  works = begun(["cradle-07", "cradle-7", "single-+7"])
  joined = `["double-7","double-7","cradle-007","double-","10"]`
  tab = open_with_saved(saved_text(works, joined: joined))
  expect invented_cards(tab) == [["Pia & Greta No. 7 Begun"], [], ["Pia & Greta No. 7 Joined"]]
}

test "two hundred new couples all have cards, which fit a phone and line up with the rest" {
  set_time_limit(120s)
  grades = ["", "gentle-", "middling-", "tricky-"]
  keys = List.filled_by(200, i => "{grades[i % 4]}double-{4_294_967_295 - i}")
  tab = open_with_saved(saved_text(begun(keys), joined: json.encode(keys[..50])))
  expect invented_cards(tab).map(it => it.size) == [0, 0, 200]
  tab.click("Album")
  for width in [320, 390, 768, 1280] {
    tab.resize(width, 800)
    expect not tab.overflows_horizontally(css("dialog"))
    cards = tab.bounding_boxes(css(".couple"))
    expect cards.all(card => card.x >= 0.0 and card.x + card.width <= F64(width))
    expect cards.all(card => (card.width - cards[0].width).abs() < 1.0)
  }
}
