import json
import random
import test_tabs { BrowserTab, css, open_tab, role }
import ./playing {
  cross_off, drawn, finish, finish_by_hints, follow_hint, go_to, invented_cards, open_with_saved,
  sew, wait_for_charts,
}
import ./rules/samples { first_puzzle }
import ./rules/saving { json_object, one_cross, one_cross_json, saved_text }

with test_tabs

test "work outlasts a reload" {
  tab = open_tab("/")
  sew(tab, "hearts", "left-C1")
  cross_off(tab, ["2 columns, level"])
  tab.reload()
  expect drawn(tab, "left") == "T.H. .... TS.. ..MH"
  expect tab.is_visible("2 columns, level, crossed off")
}

test "two tabs sew one quilt, and neither can undo the other's work" {
  (one, other) = (open_tab("/"), open_tab("/"))
  sew(one, "hearts", "left-C1")
  sew(other, "stars", "left-A2")
  expect one.is_disabled("Undo")
  sew(one, "hearts", "left-D1")
  expect drawn(other, "left") == "T.HH S... TS.. ..MH"
}

const off_the_map = `{"crossed":[{"down":99,"across":1}]}`

test "saved work that can't be read gives a fresh start" {
  tab = open_tab("/")
  tab.store(:local, "two-quilts", saved_text(json_object([("1", off_the_map)])))
  tab.reload()
  sew(tab, "hearts", "left-C1")
  expect drawn(tab, "left") == "T.H. .... TS.. ..MH" and tab.is_visible("6 of 6 still open")
}

fn first_three(tab: BrowserTab) -> List<Text> {
  tab.click("Album")
  words = tab.texts(css("a small"))
  tab.click("Close")
  words[..3]
}

test "one wedding's unreadable work leaves the others as they were" {
  works = json_object([("2", off_the_map), ("1", one_cross_json)])
  tab = open_with_saved(saved_text(works, joined: `["3"]`, latest: `"1"`))
  expect tab.is_visible("Ada & Tunde") and tab.is_visible("2 columns, level, crossed off")
  expect first_three(tab) == ["Begun", "Waiting", "Joined"]
  sew(tab, "hearts", "left-C1")
  tab.reload()
  expect tab.is_visible("Hale C1: heart") and tab.is_visible("2 columns, level, crossed off")
  expect first_three(tab) == ["Begun", "Waiting", "Joined"]
}

// Each is JSON, and none can be read as work, as a key or as a list of keys.
const damages: List<Text> = [
  "null",
  "1e999",
  "[7]",
  `{"crossed":[{"down":0,"across":2},{"down":0}]}`,
  `{"crossed":[],"crossed":[]}`,
  `{"sewn":{"left":{"rows":[["heart"]]}}}`,
  `{"chalk":[{"place":{"side":"left","square":{"row":6,"column":0}},"motif":"moon"}]}`,
  `{"chalk":[{"place":{"side":"left","square":{"row":0,"column":1}},"motif":"\ud800"}]}`,
  `{"crossed":` + "[".repeat(20_000) + "]".repeat(20_000) + "}",
]

test "damage costs only the part that it's in, even after a move and a reload" {
  set_time_limit(120s)
  damage = each(damages)
  victim = each("1", "cradle-7", "king-3", "joined", "latest")
  keys: List<Text> = ["1", "cradle-7", "3", "king-3", "single-7"]
  works = json_object(keys.map(key => (key, if key == victim { damage } else { one_cross_json })))
  joined = `["cradle-7",` + (if victim == "joined" { damage } else { `"9"` }) + `,"double-7"]`
  latest = if victim == "latest" { damage } else { `"1"` }
  tab = open_with_saved(saved_text(works, joined: joined, latest: latest))
  expect tab.is_visible("2 columns, level, crossed off") == (victim != "1")
  sew(tab, "hearts", "left-C1")
  tab.reload()

  saved = json.decode<Shelf>(tab.stored(:local, "two-quilts") else panic("the move was saved"))
  for key in keys[1..] {
    expect (saved.works.get(key) else Work {}) == if key == victim { Work {} } else { one_cross }
  }

  expect saved.joined.join(" ")
    == if victim == "joined" { "cradle-7 double-7" } else { "cradle-7 9 double-7" }
  expect tab.is_visible("Hale C1: heart")
  expect invented_cards(tab)
    == [["Pia & Greta No. 7 Joined"], ["Pia & Greta No. 7 Begun"], ["Pia & Greta No. 7 Joined"]]
}

test "a saved text that isn't JSON, or holds no shelf, gives a fresh start" {
  tab = open_with_saved(each("", "quilts", `{"joined":["3"],"works":{"1":{"cros`, "[]", "null"))
  expect first_three(tab) == ["Waiting", "Waiting", "Waiting"]
  sew(tab, "hearts", "left-C1")
  tab.reload()
  expect tab.is_visible("Hale C1: heart") and first_three(tab) == ["Begun", "Waiting", "Waiting"]
}

// This is what players' browsers hold, so it's written out, and no helper has a hand in it.
const first_version_text = `{"works":{"cradle-0":{"sewn":{`
  + `"left":{"rows":[[null,null,"heart",null,null,null],[null,null,null,null,null,null],`
  + `[null,null,null,null,null,null],[null,null,null,null,null,null],`
  + `[null,null,null,null,null,null],[null,null,null,null,null,null]]},`
  + `"right":{"rows":[[null,null,null,null,null,null],["moon",null,null,null,null,null],`
  + `[null,null,null,null,null,null],[null,null,null,null,null,null],`
  + `[null,null,null,null,null,null],[null,null,null,null,null,null]]}},`
  + `"crossed":[{"down":-1,"across":2}],`
  + `"chalk":[{"place":{"side":"right","square":{"row":2,"column":1}},"motif":"moon"}]}},`
  + `"joined":["2"],"latest":"cradle-0"}`

test "work that the first version saved still opens" {
  tab = open_with_saved(first_version_text)
  expect tab.is_visible("Costa C1: heart")
  expect tab.is_visible("Ito A2: moon") and tab.is_visible("Ito B3: empty, not a moon")
  expect tab.is_visible("2 columns, 1 row up, crossed off")
  tab.click("Album")
  expect tab.texts(css("a small"))[..2] == ["Waiting", "Joined"]
}

test "a quilt can be finished when nothing can be saved, and the player is told" {
  tab = open_tab("/")
  tab.set_storage_full(true)
  finish(tab)
  expect tab.is_visible("Two charts, one quilt")
  expect tab.has_text(role(:alert), "couldn't be saved")
}

test "two tabs work on two weddings, and each is kept" {
  (one, other) = (open_tab("/?wedding=1"), open_tab("/?wedding=2"))
  sew(one, "hearts", "left-C1")
  sew(other, "moons", "left-B1")
  sew(one, "hearts", "left-D1")
  one.reload()
  other.reload()
  expect drawn(one, "left") == "T.HH .... TS.. ..MH"
  expect drawn(other, "left") == "SM.H H... .S.. H..."
}

test "a Restart can still be undone after another tab works on another wedding" {
  (one, other) = (open_tab("/?wedding=1"), open_tab("/?wedding=2"))
  sew(one, "hearts", "left-C1")
  one.click("Restart")
  sew(other, "moons", "left-B1")
  expect one.is_enabled("Undo")
  one.click("Undo")
  expect drawn(one, "left") == "T.H. .... TS.. ..MH"
}

test "a hint about reloaded work stays while another tab works on another wedding" {
  (one, other) = (open_tab("/?wedding=1"), open_tab("/?wedding=2"))
  sew(one, "hearts", "left-C1")
  one.reload()
  one.click("Hint")
  sew(other, "moons", "left-B1")
  expect one.is_visible("Thanks")
}

type Press = square | tile | hint | undo | redo | restart

fn try_press(tab: BrowserTab, press: Press) {
  target = match press {
    :square => css("#left-C1")
    :tile => css(".tile:nth-child(4)")
    :hint => "Hint"
    :undo => "Undo"
    :redo => "Redo"
    :restart => "Restart"
  }

  if tab.is_enabled(target) { tab.click(target) }
}

test "a tab shows what it would alone, whatever another tab does to another wedding" {
  set_time_limit(120s)
  var rng = random.new(each(1..=4))
  (one, other) = (open_tab("/?wedding=1"), open_tab("/?wedding=2"))
  alone = open_tab("/?wedding=1", browser: "phone")
  for _ in 0..20 {
    ours = rng.sample(Press.all, 1)[0]
    try_press(one, ours)
    try_press(alone, ours)
    try_press(other, rng.sample(Press.all, 1)[0])
    expect one.screen() == alone.screen()
  }
}

type Visit = look | hint | join | restart

// The weddings that random visits go to, each with its place among the album's three sizes.
const venues = [("1", 0), ("cradle-0", 0), ("cradle-7", 0), ("cradle-12", 0), ("single-7", 1)]

// A plain account of a wedding that the player has made a move in.
data Stay { name: Text, size: Int, title: Text, work: Text, is_begun: Bool, is_joined: Bool }

fn work_showing(tab: BrowserTab) -> Text {
  charts = ["left", "right"].map(side => drawn(tab, side, length: 5))
  (charts + tab.texts(css(".left-open, .summary"))).join(" | ")
}

// Returns false if the visit made no move.
fn pay(tab: BrowserTab, visit: Visit) -> Bool {
  is_finished = tab.is_visible("Unpick it all")
  match visit {
    :hint if not is_finished => follow_hint(tab)
    :join if not is_finished => finish_by_hints(tab)
    :restart if is_finished => tab.click("Unpick it all")
    :restart if tab.is_enabled("Restart") => tab.click("Restart")
    else => return false
  }

  true
}

fn cards_for(stays: [Stay], size: Int) -> List<Text> {
  stays.filter_map(stay => {
    number = try stay.name.cut('-').1
    if stay.size != size or not (stay.is_begun or stay.is_joined) { return none }
    "{stay.title} No. {number} {if stay.is_joined { "Joined" } else { "Begun" }}"
  })
}

test "whatever two tabs do, the album leads to each wedding with its work as it was left" {
  set_time_limit(240s)
  var rng = random.new(each(1..=3))
  tabs = [open_tab("/"), open_tab("/")]

  // The latest comes first.
  var stays = List<Stay>()
  for _ in 0..16 {
    (name, size) = rng.sample(venues, 1)[0]
    visit = rng.sample([Visit.look, :hint, :hint, :hint, :join, :restart, :restart], 1)[0]
    tab = tabs[rng.below(2)]
    go_to(tab, name)
    if pay(tab, visit) {
      is_joined =
        tab.is_visible("Unpick it all") or stays.any(it => it.name == name and it.is_joined)
      (title, work) = (tab.texts(css("h1"))[0], work_showing(tab))
      stays.retain(it => it.name != name)
      stays.insert(0, Stay { name, size, title, work, is_begun: visit != :restart, is_joined })
    }

    for either in tabs {
      expect invented_cards(either) == [0, 1, 2].map(it => cards_for(stays, it))
    }
  }

  tab = tabs[0]
  for stay in stays {
    if not (stay.is_begun or stay.is_joined) { continue }
    tab.click("Album")
    tab.click(css("a[href$='={stay.name}']"))
    wait_for_charts(tab)
    expect tab.texts(css("h1")) == [stay.title] and work_showing(tab) == stay.work
  }
}

test "saved work with every overlap crossed off opens, and a hint reopens the right one" {
  work = json.encode(Work { crossed: first_puzzle().pair.overlaps })
  tab = open_with_saved(saved_text(json_object([("1", work)])))
  expect tab.is_visible("0 of 6 still open")
  expect tab.is_disabled("Cross it off") and tab.is_disabled("Cross off clashes")
  tab.click("Hint")
  expect tab.is_visible("One of the overlaps that you crossed off is still possible.")
  tab.click("Reopen it for me")
  expect tab.is_visible("Pinned together")
  expect tab.attribute(css(".tile.pinned"), "aria-label") == "3 columns, level"
}
