import ./pair { Overlap }

fn shelf_after(moves: [(WeddingId, Work, Bool)]) -> Shelf {
  var shelf = Shelf {}
  for (id, work, is_finished) in moves { shelf.keep(id, work, is_finished) }
  shelf
}

test "any JSON at all in place of one wedding's work costs the others nothing" (
  moves: List<(WeddingId, Work, Bool)>,
  victim: Size,
  damage: json.Sample,
) {
  if moves.is_empty() { return }
  shelf = shelf_after(moves)
  id = moves[victim % moves.size].0
  var tree = json.parse(json.encode(shelf)).tree()
  expect tree.put_at(["works", id.key()], damage.tree())

  kept = read_shelf(tree.json()) else panic("it's a JSON object")
  expect kept.joined == shelf.joined and kept.latest == shelf.latest
  expect kept.works.filter((key, _) => key != id.key())
    == shelf.works.filter((key, _) => key != id.key())
  expect kept.played().filter(it => it != id) == shelf.played().filter(it => it != id)
}

const works = `{"1":{"crossed":[{"down":0,"across":2}]}}`

test "each of the shelf's three parts outlasts the loss of another" {
  whole = Shelf {
    works: Map.of(["1"], key => (copy key, Work { crossed: [Overlap { down: 0, across: 2 }] })),
    joined: ["3"],
    latest: "1",
  }

  expect read_shelf(`{"works":7,"joined":["3"],"latest":"1"}`) == Shelf { ..whole, works: Map() }
  expect read_shelf(`{"works":` + works + `,"joined":7,"latest":"1"}`)
    == Shelf { ..whole, joined: [] }
  expect read_shelf(`{"works":` + works + `,"joined":["3"],"latest":7}`)
    == Shelf { ..whole, latest: "" }
}

test "a wedding that's saved twice keeps the work that can be read" {
  good = `"1":{"crossed":[{"down":0,"across":2}]}`
  entries = each("{good},\"1\":7", "\"1\":7,{good}")
  expect read_shelf(`{"works":{` + entries + "}}") == json.decode<Shelf>(`{"works":` + works + "}")
}
