import json
import test_tabs { css, open_tab, wait }
import ./playing {
  drawn, finish, finish_by_hints, follow_hint, follow_plain_hints, go_to, grade_by_title,
  invented_cards, open_with_saved, patchwork, sew, wait_for_charts,
}
import ./rules/saving { begun, saved_text }

with test_tabs

test "each wedding has its own work, and Undo doesn't cross between them" {
  tab = open_tab("/")
  sew(tab, "hearts", "left-C1")
  tab.click("Hint")
  tab.click("Album")
  tab.click(css("a", showing: "Mira & Owen"))
  expect tab.texts(css("h1")) == ["Mira & Owen"] and tab.count(css("dialog, .hint, .patch")) == 0
  expect tab.is_disabled("Undo") and tab.is_disabled("Restart")
  tab.back()
  expect drawn(tab, "left") == "T.H. .... TS.. ..MH"
}

test "the page opens at the wedding that was last worked on" {
  tab = open_tab("/?wedding=4")
  tab.double_click("2 columns, level")
  expect open_tab("/").texts(css("h1")) == ["Elin & Samir"]
}

test "the album says which quilts are joined or begun, and shows only a joined one's answer" {
  tab = open_tab("/")
  finish(tab)
  tab.click("The next wedding")
  tab.double_click("2 columns, level")
  tab.click("Album")
  expect tab.texts(css("a small"))[..3] == ["Joined", "Begun", "Waiting"]
  expect [1, 2].map(n => tab.count(css("a[href$='={n}'] .block"))) == [32, 10]
  expect patchwork(tab, "a[href$='=1'] svg > g:last-child") == "SHHT HSMH SMSH HMHT"
}

test "a new couple's link gives a friend the same puzzle" {
  set_time_limit(120s)
  tab = open_tab("/")
  tab.click("Album")
  tab.click("A new couple, middling, single size")
  wait_for_charts(tab)
  expect tab.is_visible("10 of 10 still open")
  friend = open_tab(tab.address(), browser: "phone")
  wait_for_charts(friend)
  expect friend.is_visible("10 of 10 still open")
  expect drawn(friend, "right", length: 5) == drawn(tab, "right", length: 5)
}

// The page's numbers are JavaScript's, so it's held to the same seeds as rules/links.tests.
test "the browser invents what the rules' tests expect" {
  (name, length, title, left, right) = each(
    ("cradle-0", 4, "Nell & Ravi", ".M.S H... S... .M..", "..HS ..M. ..T. ...S"),
    (
      "single-4294967295",
      5,
      "Hugo & Amara",
      ".H.HM .S..H ...HS T.... .....",
      "....M ...T. ....T T.T.. T.S.M",
    ),
    (
      "double-4821",
      6,
      "Finn & Kai",
      "H..... ...... MMH... M....H .S..M. M....S",
      "...H.. .....T ..TH.S ..M.T. ...... ..STS.",
    ),
    ("gentle-cradle-7", 4, "Pia & Greta", ".M.. ..M. ...M H.T.", "S.TM ...M ..T. ...."),
    (
      "middling-single-0",
      5,
      "Nell & Ravi",
      "HM..H ..M.. ..M.S .H..T .....",
      "....M ...T. M.HM. ....T ..S.H",
    ),
    (
      "tricky-double-4294967295",
      6,
      "Hugo & Amara",
      ".....S .T.S.M ...M.. MH.... ...... M.M.M.",
      "H...S. .....T .....H M..... S...H. .S.S.M",
    ),
  )
  tab = open_tab("/?wedding={name}")
  wait_for_charts(tab)
  expect tab.is_visible("Hint")
  expect tab.texts(css("h1")) == [title]
  expect drawn(tab, "left", length: length) == left and drawn(tab, "right", length: length) == right
}

// rules/hint.tests follows the hints of every size, which would take minutes here.
test "a link's grade is beside its title, and says how far its plain hints go" {
  set_time_limit(120s)
  (name, label, fewest, most) =
    each(("gentle", "Gentle", 0, 0), ("middling", "Middling", 2, 3), ("tricky", "Tricky", 4, 6))
  tab = open_tab("/")
  go_to(tab, "{name}-cradle-0")
  expect grade_by_title(tab) == label
  _ = follow_plain_hints(tab)
  expect fewest <= tab.count(css(".tile:not(.crossed)")) <= most
  finish_by_hints(tab)
  expect tab.is_visible("Two charts, one quilt")
}

test "a link to no wedding says so, and the album still works" {
  tab = open_tab("/?wedding=99")
  expect tab.has_text(css("main"), "There’s no such wedding.")
  tab.click("Album")
  tab.click(css("a", showing: "Ada & Tunde"))
  expect tab.is_visible("6 of 6 still open")
}

const misspelled: List<Text> = [
  "king-1", "hard-cradle-7", "gentle-3", "cradle-gentle-7", "gentle-cradle-4294967296",
]

test "a link with a grade that's wrong or out of place names no wedding, and gets no card" {
  tab = open_with_saved(saved_text(begun(misspelled), joined: json.encode(misspelled)))
  expect invented_cards(tab) == [[], [], []]
  for key in misspelled {
    tab.visit("/?wedding={key}")
    expect tab.texts(css("main"))
      == ["There’s no such wedding. The album has some that are waiting."]
  }
}

test "leaving while a couple is on their way keeps the wedding that was chosen since" {
  tab = open_tab("/?wedding=2")
  tab.click("Album")
  tab.click("A new couple, gentle, double size")
  tab.back()
  wait(10s)
  expect tab.texts(css("h1")) == ["Mira & Owen"]
}

test "Back isn't trapped by an address that names no wedding" {
  tab = open_tab("/?wedding=2")
  tab.visit("/")
  expect tab.address() == "/?wedding=1"
  tab.back()
  expect tab.address() == "/?wedding=2"
}

test "a link whose number has leading zeros shares the work and the card of the one without" {
  tab = open_tab("/")
  go_to(tab, "gentle-cradle-007")
  follow_hint(tab)
  expect tab.is_visible("5 of 6 still open")
  go_to(tab, "gentle-cradle-7")
  expect tab.is_visible("5 of 6 still open")
  expect invented_cards(tab) == [["Pia & Greta No. 7 Gentle Begun"], [], []]
}
