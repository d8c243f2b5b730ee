// Helpers for tests, which write saved text. They don't encode a Shelf, so a test can leave a part
// out, repeat a key, or put any JSON in place of a part.
import json
import ./pair { Overlap }
import ./work { Work }

// The least work that there can be, and its JSON. On a cradle's map, it's "2 columns, level".
pub const one_cross = Work { crossed: [Overlap { down: 0, across: 2 }] }
pub const one_cross_json = `{"crossed":[{"down":0,"across":2}]}`

// Each part is given as JSON, and one that isn't given is left out.
pub fn saved_text(works: Str, joined: Str? = none, latest: Str? = none) -> Text {
  var parts: List<(Text, Text)> = [("works", works)]
  if joined is some(keys) { parts.push(("joined", keys)) }
  if latest is some(key) { parts.push(("latest", key)) }
  json_object(parts)
}

// The works of these weddings, each with one cross.
pub fn begun(keys: [Text]) -> Text {
  json_object(keys.map(key => (copy key, Text(one_cross_json))))
}

// Each member is a name, and then its value as JSON.
pub fn json_object(members: [(Text, Text)]) -> Text {
  "\{" + members.map(((name, value)) => "{json.encode(name)}:{value}").join(",") + "}"
}
