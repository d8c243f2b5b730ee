import test_tabs { css, open_tab }
import ../playing {
  advice, drawn, finish, finish_by_hints, go_to, nearly_finish, patchwork, pin_rightly, rectangle,
  sew, wait_for_charts,
}
import ../rules/grid { Grid }
import ../rules/pair { Side }
import ../rules/samples { first_puzzle }

with test_tabs

test "the last square joins the quilt" {
  tab = open_tab("/")
  nearly_finish(tab)
  expect not tab.is_visible("Two charts, one quilt")
  sew(tab, "stars", "left-A4")
  expect tab.is_visible("Two charts, one quilt")
  expect tab.is_focused(css(".finale"))
  expect tab.is_visible("It has 20 motifs, and 12 of them belong to both families.")
  expect patchwork(tab, ".side-left .half") == "TSHH SHSM TSMS SHMH"
  expect patchwork(tab, ".side-right .half") == "SHHT HSMH SMSH HMHT"
  expect tab.attribute(css(".placed.side-right"), "transform") == "translate(60 0)"
}

test "each chart is shown completed in two ways" {
  tab = open_tab("/")
  finish(tab)
  for side in Side.all {
    pictures = [1, 2].map(n => patchwork(tab, "figure.side-{side.name} svg:nth-child({n})"))
    expect pictures.all(it => first_puzzle().pair.chart(side).is_completed_by(Grid.drawn(it)))
    var differences = 0
    for i, letter in pictures[0].bytes { differences += Int(letter != pictures[1][i]) }
    expect differences > 0
      and tab.count(css("figure.side-{side.name} .veil")) == 2 * (16 - differences)
  }
}

test "each family's two completions are named, and veiled just where they agree" {
  tab = open_tab("/")
  finish(tab)
  for (side, family) in [("left", "Hale"), ("right", "Okafor")] {
    figure = "figure.side-{side}"
    expect tab.has_text(css(figure), "The {family} rules allow both of these.")
    pictures = [1, 2].map(n => patchwork(tab, "{figure} svg:nth-child({n})").replace(" ", ""))
    for i in 0..16 {
      veils = tab.count(css("{figure} .veil[x='{i % 4 * 60}'][y='{i / 4 * 60}']"))
      expect veils == if pictures[0][i] == pictures[1][i] { 2 } else { 0 }
    }
  }
}

test "a full quilt that breaks a rule isn't joined" {
  tab = open_tab("/")
  nearly_finish(tab)
  sew(tab, "trees", "left-A4")
  expect advice(tab) == "The Hale family won’t let the tree at Hale A3 touch the tree at Hale A4."
}

test "two finished charts still need the map to be settled" {
  tab = open_tab("/")
  sew(tab, "hearts", "left-C1 left-D1 left-B2 left-B4 right-B1 right-C1 right-D3 right-A4 right-C4")
  sew(tab, "stars", "left-B1 left-A2 left-C2 left-D3 left-A4 right-B2 right-A3 right-C3")
  sew(tab, "moons", "left-D2 left-C3 right-C2 right-B4")
  sew(tab, "trees", "right-D1")
  expect advice(tab).starts_with("Every square is sewn.")
  pin_rightly(tab)
  tab.click("Unpick it all")
  expect drawn(tab, "left") == "T... .... TS.. ..MH" and tab.is_visible("6 of 6 still open")
}

test "a quilt whose right chart lies higher is drawn that way" {
  tab = open_tab("/?wedding=3")
  finish_by_hints(tab)
  expect tab.is_visible("It has 26 motifs, and 6 of them belong to both families.")
  expect tab.attribute(css(".placed.side-left"), "transform") == "translate(0 60)"
  expect tab.attribute(css(".placed.side-right"), "transform") == "translate(120 0)"
  expect rectangle(tab, ".shared") == "120 60 120 180"
  expect rectangle(tab, ".finishing > :first-child") == "0 0 360 300"
}

test "a new couple's quilt is joined with its right chart lower, and another of its size follows" {
  set_time_limit(120s)
  tab = open_tab("/?wedding=single-4294967295")
  wait_for_charts(tab)
  expect tab.is_visible("Hint")
  finish_by_hints(tab)
  expect tab.is_visible("It has 38 motifs, and 12 of them belong to both families.")
  expect tab.attribute(css(".placed.side-left"), "transform") == "translate(0 0)"
  expect tab.attribute(css(".placed.side-right"), "transform") == "translate(120 60)"
  expect rectangle(tab, ".shared") == "120 60 180 240"
  expect rectangle(tab, ".finishing > :first-child") == "0 0 420 360"
  expect tab.attribute(css(".quilt"), "viewBox") == "-66 -66 552 492"
  expect tab.texts(css(".quilt text")) == ["Hugo ♥︎ Amara"]
  tab.click("A new couple")
  wait_for_charts(tab)
  expect tab.is_visible("10 of 10 still open")
}

test "a new couple keeps the grade of a wedding whose link gives none" {
  set_time_limit(120s)
  (wedding, kind) =
    each(("cradle-7", "gentle-cradle"), ("cradle-1", "middling-cradle"), ("9", "tricky-double"))
  tab = open_tab("/")
  go_to(tab, wedding)
  finish_by_hints(tab)
  tab.click("A new couple")
  expect tab.address().starts_with("/?wedding={kind}-")
}

test "Undo goes back from the last screen to the pinned charts, and the wedding stays joined" {
  tab = open_tab("/")
  finish(tab)
  tab.press("ctrl+z")
  expect tab.is_visible("Pinned together") and tab.is_visible("Hale A4: empty")
  expect not tab.is_visible("Two charts, one quilt")
  tab.click("Album")
  expect tab.texts(css("a[href$='=1'] small")) == ["Joined"]
  tab.click("Close")
  tab.click("Redo")
  expect tab.is_visible("Two charts, one quilt")
}
