// Links and saved work name a wedding by its key alone, so a change that fails these would spoil
// them. To invent in a new way, give the new puzzles a new kind of key.
import codec
import sha256 { sha256 }
import ./grid { Motif }
import ./pair { Side }
import ./samples { wedding_called }
import ./wedding { Wedding }

fn letter(motif: Motif?) -> Text { "{Char(motif?.letter else '.')}" }

// Gives the family, its squares, its bans, and each counted motif's rows from the top down.
fn chart_line(wedding: Wedding, side: Side) -> Text {
  chart = wedding.puzzle.pair.chart(side)
  rows = List.filled_by(
    chart.height,
    row => chart.row(row).map(it => letter(chart.given.at(it))).join(""),
  )
  bans = chart.bans.map(ban => letter(ban.one) + letter(ban.other))
  var numbers = List<Text>()
  for motif in Motif.all {
    counts = chart.counts.filter(it => it.motif == motif).sorted_by(it => it.row)
    if counts.is_empty() { continue }
    numbers.push(letter(motif) + counts.map(it => "{it.wanted}").join(""))
  }

  "{wedding.family(side)}: {rows.join(" ")} | {bans.join(" ")} | {numbers.join(" ")}"
}

fn meaning_of(key: Str) -> List<Text> {
  wedding = wedding_called(key)
  overlap = wedding.puzzle.pair.name_of(wedding.puzzle.answer.overlap)
  ["{wedding.title()}: {overlap}", chart_line(wedding, :left), chart_line(wedding, :right)]
}

test "a cradle's seed means what it did" {
  expect meaning_of("cradle-0") == [
    "Nell & Ravi: 2 columns, level",
    "Costa: .M.S H... S... .M.. | HH TT MM | S1011 T2111",
    "Ito: ..HS ..M. ..T. ...S | HH HT SS | H1100 M0221",
  ]
}

test "a single's seed means what it did, even the largest" {
  expect meaning_of("single-4294967295") == [
    "Hugo & Amara: 3 columns, 1 row down",
    "Lind: .H.HM .S..H ...HS T.... ..... | HH HT ST MM | T00124 M21121",
    "Costa: ....M ...T. ....T T.T.. T.S.M | HH HM SS MM | H21010 S22201",
  ]
}

test "a double's seed means what it did" {
  expect meaning_of("double-4821") == [
    "Finn & Kai: 4 columns, 1 row down",
    "Frost: H..... ...... MMH... M....H .S..M. M....S | HH HS SS TT | S220011 T022232",
    "Silva: ...H.. .....T ..TH.S ..M.T. ...... ..STS. | HS HM SM MM | H321020 M011201",
  ]
}

fn fingerprint(keys: [Text]) -> Text {
  codec.hex(sha256(keys.flat_map(key => meaning_of(key)).join("\n"))[..8])
}

// A small change to the deductions alters only a few seeds, so three aren't enough to notice it.
test "the first forty seeds of each size mean what they did" {
  set_time_limit(120s)
  (bed, expected) = each(
    ("cradle", "14f35efe68212595"),
    ("single", "6065f2384398177e"),
    ("double", "06eeac169f9d06d4"),
  )
  expect fingerprint(List.filled_by(40, seed => "{bed}-{seed}")) == expected
}

test "a seed with a grade means what it did, and names the couple that it does without one" {
  expect meaning_of("gentle-cradle-7") == [
    "Pia & Greta: 2 columns, 1 row up",
    "Silva: .M.. ..M. ...M H.T. | HS HT SS | S1201 T0021",
    "Young: S.TM ...M ..T. .... | HH SS TT | H1200 M1213",
  ]
  expect meaning_of("middling-single-0") == [
    "Nell & Ravi: 2 columns, level",
    "Costa: HM..H ..M.. ..M.S .H..T ..... | HH HS SS TM | S10212 T12010",
    "Ito: ....M ...T. M.HM. ....T ..S.H | HH SS TT MM | H11202 M20212",
  ]
  expect meaning_of("tricky-double-4294967295") == [
    "Hugo & Amara: 4 columns, 2 rows down",
    "Lind: .....S .T.S.M ...M.. MH.... ...... M.M.M. | HH HS HT MM | H202110 S111212",
    "Costa: H...S. .....T .....H M..... S...H. .S.S.M | HH SS TT TM | T121101 M111243",
  ]
}

test "the first ten seeds of each grade and size mean what they did" {
  set_time_limit(120s)
  (kind, expected) = each(
    ("gentle-cradle", "59dbbed22160d20d"),
    ("gentle-single", "69596a4e11d3dfec"),
    ("gentle-double", "38efd394549adcab"),
    ("middling-cradle", "17db2cbf0ae92c11"),
    ("middling-single", "692d9ef7d4f2b49b"),
    ("middling-double", "60907476b96d4a67"),
    ("tricky-cradle", "d4fa8c84dc9e36a7"),
    ("tricky-single", "562afa7d8fc9679a"),
    ("tricky-double", "2e20fb9b42a7877b"),
  )
  expect fingerprint(List.filled_by(10, seed => "{kind}-{seed}")) == expected
}

test "the album's pages mean what they did" {
  expect fingerprint(List.filled_by(9, i => "{i + 1}")) == "edc162b144e2f46d"
}
