import ./saving { begun, json_object, one_cross, one_cross_json, saved_text }

fn shelf_after(moves: [(WeddingId, Work, Bool)]) -> Shelf {
  var shelf = Shelf {}
  for (id, work, is_finished) in moves { shelf.keep(id, work, is_finished) }
  shelf
}

test "any JSON at all in place of one wedding's work costs the others nothing" (
  moves: List<(WeddingId, Work, Bool)>,
  victim: Size,
  damage: json.Sample,
) {
  if moves.is_empty() { return }
  shelf = shelf_after(moves)
  id = moves[victim % moves.size].0
  var tree = json.parse(json.encode(shelf)).tree()
  expect tree.put_at(["works", id.key()], damage.tree())

  kept = read_shelf(tree.json()) else panic("it's a JSON object")
  expect kept.joined == shelf.joined and kept.latest == shelf.latest
  expect kept.works.filter((key, _) => key != id.key())
    == shelf.works.filter((key, _) => key != id.key())
  expect kept.played().filter(it => it != id) == shelf.played().filter(it => it != id)
}

test "each of the shelf's three parts outlasts the loss of another" {
  whole = Shelf { works: Map.of(["1"], key => (copy key, one_cross)), joined: ["3"], latest: "1" }
  (works, joined, latest) = (begun(["1"]), `["3"]`, `"1"`)
  expect read_shelf(saved_text("7", joined, latest)) == Shelf { ..whole, works: Map() }
  expect read_shelf(saved_text(works, "7", latest)) == Shelf { ..whole, joined: [] }
  expect read_shelf(saved_text(works, joined, "7")) == Shelf { ..whole, latest: "" }
}

test "a wedding that's saved twice keeps the work that can be read" {
  (first, second) = each((one_cross_json, "7"), ("7", one_cross_json))
  expect read_shelf(saved_text(json_object([("1", first), ("1", second)])))
    == json.decode<Shelf>(saved_text(begun(["1"])))
}
