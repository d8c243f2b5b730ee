import random
import test_tabs { BrowserTab, becomes_true, css, open_blank_tab, open_tab, role }
import ./playing { cross_off, drawn, finish, sew }

with test_tabs

test "work outlasts a reload" {
  tab = open_tab("/")
  sew(tab, "hearts", "left-C1")
  cross_off(tab, ["2 columns, level"])
  tab.reload()
  expect drawn(tab, "left") == "T.H. .... TS.. ..MH"
  expect tab.is_visible("2 columns, level, crossed off")
}

test "two tabs sew one quilt, and neither can undo the other's work" {
  (one, other) = (open_tab("/"), open_tab("/"))
  sew(one, "hearts", "left-C1")
  sew(other, "stars", "left-A2")
  expect one.is_disabled("Undo")
  sew(one, "hearts", "left-D1")
  expect drawn(other, "left") == "T.HH S... TS.. ..MH"
}

test "saved work that can't be read gives a fresh start" {
  tab = open_tab("/")
  tab.store(:local, "two-quilts", `{"works": {"1": {"crossed": [{"down": 99, "across": 1}]}}}`)
  tab.reload()
  sew(tab, "hearts", "left-C1")
  expect drawn(tab, "left") == "T.H. .... TS.. ..MH" and tab.is_visible("6 of 6 still open")
}

test "work that the first version saved still opens" {
  blank = "[null,null,null,null,null,null]"
  rest = ",{blank}".repeat(4)
  saved = `{"works":{"cradle-0":{"sewn":{`
    + `"left":{"rows":[[null,null,"heart",null,null,null],`
    + blank
    + rest
    + `]},"right":{"rows":[`
    + blank
    + `,["moon",null,null,null,null,null]`
    + rest
    + `]}},"crossed":[{"down":-1,"across":2}],`
    + `"chalk":[{"place":{"side":"right","square":{"row":2,"column":1}},"motif":"moon"}]}},`
    + `"joined":["2"],"latest":"cradle-0"}`
  tab = open_blank_tab()
  tab.store(:local, "two-quilts", saved)
  tab.visit("/")
  expect becomes_true(30s, () => tab.is_visible("Costa C1: heart"))
  expect tab.is_visible("Ito A2: moon") and tab.is_visible("Ito B3: empty, not a moon")
  expect tab.is_visible("2 columns, 1 row up, crossed off")
  tab.click("Album")
  expect tab.texts(css("a small"))[..2] == ["Waiting", "Joined"]
}

test "a quilt can be finished when nothing can be saved, and the player is told" {
  tab = open_tab("/")
  tab.set_storage_full(true)
  finish(tab)
  expect tab.is_visible("Two charts, one quilt")
  expect tab.has_text(role(:alert), "couldn't be saved")
}

test "two tabs work on two weddings, and each is kept" {
  (one, other) = (open_tab("/?wedding=1"), open_tab("/?wedding=2"))
  sew(one, "hearts", "left-C1")
  sew(other, "moons", "left-B1")
  sew(one, "hearts", "left-D1")
  one.reload()
  other.reload()
  expect drawn(one, "left") == "T.HH .... TS.. ..MH"
  expect drawn(other, "left") == "SM.H H... .S.. H..."
}

test "a Restart can still be undone after another tab works on another wedding" {
  (one, other) = (open_tab("/?wedding=1"), open_tab("/?wedding=2"))
  sew(one, "hearts", "left-C1")
  one.click("Restart")
  sew(other, "moons", "left-B1")
  expect one.is_enabled("Undo")
  one.click("Undo")
  expect drawn(one, "left") == "T.H. .... TS.. ..MH"
}

test "a hint about reloaded work stays while another tab works on another wedding" {
  (one, other) = (open_tab("/?wedding=1"), open_tab("/?wedding=2"))
  sew(one, "hearts", "left-C1")
  one.reload()
  one.click("Hint")
  sew(other, "moons", "left-B1")
  expect one.is_visible("Thanks")
}

type Press = square | tile | hint | undo | redo | restart

fn try_press(tab: BrowserTab, press: Press) {
  target = match press {
    :square => css("#left-C1")
    :tile => css(".tile:nth-child(4)")
    :hint => "Hint"
    :undo => "Undo"
    :redo => "Redo"
    :restart => "Restart"
  }

  if tab.is_enabled(target) { tab.click(target) }
}

test "a tab shows what it would alone, whatever another tab does to another wedding" {
  set_time_limit(120s)
  var rng = random.new(each(1..=4))
  (one, other) = (open_tab("/?wedding=1"), open_tab("/?wedding=2"))
  alone = open_tab("/?wedding=1", browser: "phone")
  for _ in 0..20 {
    ours = rng.sample(Press.all, 1)[0]
    try_press(one, ours)
    try_press(alone, ours)
    try_press(other, rng.sample(Press.all, 1)[0])
    expect one.screen() == alone.screen()
  }
}
