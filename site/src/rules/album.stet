// The weddings of the album. Their charts were picked from `invent`'s, to get harder by degrees.
import ./bed { Bed }
import ./chart { Ban, Chart, Count }
import ./grid { Grid, Motif }

pub data Entry { couple: (Text, Text), story: Text, bed: Bed, left: Chart, right: Chart }

// Each motif that's counted has a digit for each row, from the top down.
fn chart(picture: Str, bans: [(Motif, Motif)], counts: [(Motif, Str)]) -> Chart {
  var row_counts = List<Count>()
  for (motif, digits) in counts {
    for row, digit in digits.bytes { row_counts.push(Count { row, motif, wanted: digit - '0' }) }
  }

  length = picture.words().list().size
  Chart {
    width: length,
    height: length,
    given: Grid.drawn(picture),
    bans: bans.map(((one, other)) => Ban { one, other }),
    counts: row_counts,
  }
}

pub const album: List<Entry> = [
  Entry {
    couple: ("Ada Hale", "Tunde Okafor"),
    story: "Two grandmothers began from the same scrap of pattern, and neither will say who copied whom.",
    bed: :cradle,
    left: chart(
      "T... .... TS.. ..MH",
      bans: [(:heart, :tree), (:tree, :tree), (:tree, :moon)],
      counts: [(:moon, "0111"), (:heart, "2102")],
    ),
    right: chart(
      "S... H..H .M.. ...T",
      bans: [(:star, :star), (:star, :tree), (:tree, :moon)],
      counts: [(:tree, "1001"), (:star, "1120")],
    ),
  },
  Entry {
    couple: ("Mira Novak", "Owen Pryce"),
    story: "One chart lay in a cedar chest for forty years. The other was found lining a biscuit tin.",
    bed: :cradle,
    left: chart(
      "S..H H... .S.. H...",
      bans: [(:heart, :heart), (:star, :star), (:tree, :tree)],
      counts: [(:moon, "1102"), (:star, "2020")],
    ),
    right: chart(
      ".TH. ..T. ..S. ...S",
      bans: [(:heart, :star), (:tree, :moon), (:moon, :moon)],
      counts: [(:tree, "1210"), (:heart, "2112")],
    ),
  },
  Entry {
    couple: ("June Tanaka", "Rosa Duarte"),
    story: "They met at the last bolt of indigo in the shop, and agreed to share it.",
    bed: :cradle,
    left: chart(
      ".T.M HS.. M... ....",
      bans: [(:heart, :heart), (:heart, :tree), (:moon, :moon)],
      counts: [(:star, "1214"), (:heart, "0110")],
    ),
    right: chart(
      "S..T ...T S..T ....",
      bans: [(:heart, :heart), (:heart, :star), (:star, :moon)],
      counts: [(:moon, "0202"), (:tree, "2221")],
    ),
  },
  Entry {
    couple: ("Elin Berg", "Samir Haddad"),
    story: "The charts came by post from two countries, and it rained on both.",
    bed: :single,
    left: chart(
      "T..H. .TH.M .S... M.... S....",
      bans: [(:heart, :heart), (:heart, :moon), (:tree, :tree), (:tree, :moon)],
      counts: [(:moon, "01111"), (:heart, "21121")],
    ),
    right: chart(
      "..S.. HS... T..MH ..H.. ....H",
      bans: [(:heart, :heart), (:star, :star), (:star, :tree), (:moon, :moon)],
      counts: [(:tree, "10122"), (:star, "11101")],
    ),
  },
  Entry {
    couple: ("Theo Marsh", "Jonah Adler"),
    story: "The aunts have met, compared their rules, and are being extremely polite.",
    bed: :single,
    left: chart(
      "..... H.... .T... T.T.H MH.H.",
      bans: [(:heart, :heart), (:heart, :star), (:star, :tree), (:moon, :moon)],
      counts: [(:moon, "22221"), (:star, "31000")],
    ),
    right: chart(
      "S..S. ..H.S ...H. ....H H...T",
      bans: [(:heart, :star), (:star, :star), (:star, :tree), (:tree, :tree)],
      counts: [(:tree, "01012"), (:heart, "01112")],
    ),
  },
  Entry {
    couple: ("Priya Nair", "Colm Byrne"),
    story: "The moths had most of one chart, and the puppy had most of the other.",
    bed: :single,
    left: chart(
      "HTH.. H.... .T... ...H. HH...",
      bans: [(:star, :star), (:star, :tree), (:tree, :tree), (:moon, :moon)],
      counts: [(:moon, "11110"), (:star, "11020")],
    ),
    right: chart(
      "....S .MTM. ....S ..... .MTS.",
      bans: [(:heart, :heart), (:star, :moon), (:tree, :tree), (:moon, :moon)],
      counts: [(:tree, "12012"), (:heart, "11230")],
    ),
  },
  Entry {
    couple: ("Noor Aziz", "Felix Laurent"),
    story: "Their farms have shared a fence for a century. It turns out that the quilts share more.",
    bed: :double,
    left: chart(
      ".M...H ...... M..... ...... M..H.H .THSM.",
      bans: [(:heart, :heart), (:star, :star), (:star, :tree), (:moon, :moon)],
      counts: [(:tree, "122232"), (:star, "221201")],
    ),
    right: chart(
      "SSSH.T ..ST.S .....S H...M. .....T ....T.",
      bans: [(:heart, :moon), (:tree, :tree), (:tree, :moon), (:moon, :moon)],
      counts: [(:moon, "001211"), (:heart, "121112")],
    ),
  },
  Entry {
    couple: ("Wren Abbott", "Mateo Reyna"),
    story: "Three hundred guests are coming, and every one of them has an opinion about moons.",
    bed: :double,
    left: chart(
      ".M..H. .H.... ...... .M.... H..... HSS.HH",
      bans: [(:heart, :tree), (:star, :moon), (:tree, :tree), (:moon, :moon)],
      counts: [(:tree, "121100"), (:moon, "311110")],
    ),
    right: chart(
      "...S.T ....S. .....H ....S. ...M.M .M.HS.",
      bans: [(:star, :star), (:star, :moon), (:tree, :tree), (:tree, :moon)],
      counts: [(:heart, "113342"), (:star, "232201")],
    ),
  },
  Entry {
    couple: ("Edith Bell", "Arthur Quill"),
    story: "They were first engaged in 1961. The quilt has waited long enough.",
    bed: :double,
    left: chart(
      ".T..MT ...H.M H..... .T...M S...M. ......",
      bans: [(:star, :star), (:star, :tree), (:tree, :tree), (:moon, :moon)],
      counts: [(:star, "101021"), (:heart, "034313")],
    ),
    right: chart(
      "...MS. T..H.S ....S. ...H.S .MSMH. .S.HTH",
      bans: [(:heart, :heart), (:heart, :star), (:tree, :moon), (:moon, :moon)],
      counts: [(:moon, "113121"), (:tree, "220211")],
    ),
  },
]
