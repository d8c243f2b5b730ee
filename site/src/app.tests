import test_tabs { css, open_tab }
import ./playing {
  advice, block_in, drawn, finish_by_hints, follow_hint, go_to, grade_by_title, sew,
}

with test_tabs

test "the first wedding shows each family's squares, counts and bans" {
  tab = open_tab("/")
  expect tab.texts(css("h1")) == ["Ada & Tunde"]
  expect drawn(tab, "left") == "T... .... TS.. ..MH"
  expect drawn(tab, "right") == "S... H..H .M.. ...T"
  expect tab.texts(css(".side-left .count")).join("") == "02111012"
  expect tab.texts(css(".side-right .count")).join("") == "11010210"
  expect block_in(tab, ".side-left .counts > :first-child > :last-child") == "H"
  expect tab.texts(css(".side-right .ban")) == [
    "A star never touches another star",
    "A star never touches a tree",
    "A tree never touches a moon",
  ]
  expect [2, 3].map(n => block_in(tab, ".side-right .ban:last-child > :nth-child({n})"))
    == ["T", "M"]
}

test "the first moves of wedding 1 go as README.md shows them" {
  tab = open_tab("/?wedding=1")
  tab.click("3 columns, 1 row down")
  expect advice(tab)
    == "This overlap lays the heart at Okafor A2 on the star at Hale B3. Cross it off!"
  tab.click("Cross it off")
  tab.click("Cross off clashes")
  expect tab.is_visible("4 of 6 still open")
  sew(tab, "hearts", "left-C1 left-D1")
  sew(tab, "stars", "right-A3 right-C3 right-B2")
  expect tab.is_visible("Hale B1: empty")
  tab.click("Cross off clashes")
  expect tab.is_visible("Pinned together") and tab.is_visible("Hale B1: star, given")
}

test "a square is sewn, sewn over, and unpicked in either way" {
  tab = open_tab("/")
  sew(tab, "hearts", "left-C1 left-D1 right-B1")
  sew(tab, "moons", "left-D1")
  expect drawn(tab, "left") == "T.HM .... TS.. ..MH"
  sew(tab, "moons", "left-D1")
  tab.click("Unpick")
  tab.click("Hale C1: heart")
  expect drawn(tab, "left") == "T... .... TS.. ..MH"
  expect drawn(tab, "right") == "SH.. H..H .M.. ...T"
}

test "a family's own squares can't be changed" {
  tab = open_tab("/")
  sew(tab, "moons", "left-A1 left-C4")
  expect drawn(tab, "left") == "T... .... TS.. ..MH"
}

test "an older link's grade is beside its title" {
  (wedding, grade) = each(
    ("cradle-7", "Gentle"),
    ("cradle-1", "Middling"),
    ("cradle-21", "Middling"),
    ("cradle-0", "Tricky"),
  )
  tab = open_tab("/")
  go_to(tab, wedding)
  expect grade_by_title(tab) == grade
}

test "the player's work never changes the grade" {
  set_time_limit(120s)
  tab = open_tab("/?wedding=9")
  expect grade_by_title(tab) == "Tricky"
  while not tab.is_visible("Pinned together") { follow_hint(tab) }
  expect grade_by_title(tab) == "Tricky"
  finish_by_hints(tab)
  expect grade_by_title(tab) == "Tricky"
}

test "the rules open, explain the grades, and close" {
  tab = open_tab("/")
  tab.click("Rules")
  expect tab.is_visible("How to join two quilts")
  expect tab.texts(css(".grades dt")) == ["Gentle", "Middling", "Tricky"]
  expect tab.texts(css(".grades dd")) == [
    "Plain steps join the whole quilt.",
    "They leave two or three overlaps open.",
    "They leave four or more.",
  ]
  tab.click("Thread the needle")
  expect not tab.is_visible("How to join two quilts")
}

// Park's own rules settle a tree at A2 and a heart at C2, but only by looking ahead.
test "where the plain steps run out short of a settled square, the rules say why" {
  tab = open_tab("/")
  go_to(tab, "tricky-cradle-999999")
  for _ in 0..8 { follow_hint(tab) }
  expect grade_by_title(tab) == "Tricky" and tab.is_visible("4 of 6 still open")
  expect advice(tab).starts_with("The plain steps have run out.")
  expect tab.is_visible("Park A2: empty") and tab.is_visible("Park C2: empty")
  tab.click("Rules")
  expect tab.has_text(css(".help"), "sewing a square where only one motif fits")
  expect tab.has_text(
    css(".help"),
    "Looking further ahead isn’t a plain step. It can settle more squares, and can make a wedding easier than its grade.",
  )
}

test "the rules say what crossing off clashes does, when it's disabled and what it can cost" {
  tab = open_tab("/")
  tab.click("Rules")
  expect tab.has_text(css(".help"), "“Cross off clashes” crosses off every open overlap where two")
  expect tab.has_text(css(".help"), "It’s disabled while a ban or a count is marked as broken")
  expect tab.has_text(css(".help"), "a wrong square can cost you the right overlap")
}

test "no run of random presses breaks the page" {
  set_time_limit(120s)
  tab = open_tab("/?wedding={each(1, 5, 8)}")
  tab.run_random_steps(50)
  expect tab.is_visible("Two Quilts, One Wedding")
}
