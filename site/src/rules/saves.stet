// The player's work on every wedding, as it's saved.
import json { Json }
import ./wedding { WeddingId }
import ./work { Work }

// Each wedding goes by its key. `works` is in the order of their last moves, with the latest at the
// end. One stays in `joined` even if it's unpicked to be played again.
pub data Shelf { works: Map<Text, Work> = Map(), joined: List<Text> = [], latest: Text = "" }
Shelf is Json

// Keeps every part that can be read by itself. Returns none if the text isn't a JSON object.
pub fn read_shelf(text: Str) -> Shelf? {
  claim if json.try_decode<Shelf>(text) is some(whole) { result == whole }

  if json.try_decode<Shelf>(text) is some(whole) { return whole }

  // A repeated name or too deep a nest is damage to the part that has it, and not to the whole.
  options = json.Options { allow_duplicates: true, keep_deeper_raw: true }
  saved = json.parse_with(text, options) catch _ { return none }
  if saved.root().as_object() is none { return none }

  var shelf = Shelf { latest: saved.at("latest").as_text() else "" }
  for entry in saved.at("works").as_object() else json.no_members {
    // `Node.decode` would add 15 KB to the page, for its error messages.
    shelf.works[entry.name] = json.try_decode<Work>(entry.value.json()) else continue
  }

  for key in saved.at("joined").as_list() else json.no_items {
    shelf.joined.push(key.as_text() else continue)
  }

  shelf
}

pub fn Shelf.work_for(self, id: WeddingId) -> Work { @works.get(id.key()) else Work {} }

pub fn Shelf.was_begun(self, id: WeddingId) -> Bool { @work_for(id) != Work {} }
pub fn Shelf.was_joined(self, id: WeddingId) -> Bool { @joined.has(id.key()) }

// The weddings that have work or were ever joined, with the one that was last worked on first.
pub fn Shelf.played(self) -> List<WeddingId> {
  // None is left out, and none is there twice.
  claim every id: WeddingId { result.has(id) == (@was_begun(id) or @was_joined(id)) }
  claim result.all_distinct(id => id)

  keys = @works.keys().reversed() + @joined
  var ids = List<WeddingId>()
  for done, key in keys {
    invariant every id: WeddingId {
      ids.has(id) == (keys[..done].has(id.key()) and (@was_begun(id) or @was_joined(id)))
    }

    // A link may spell a wedding as "cradle-07", but nothing is looked up by that.
    id = WeddingId.parse(key) else continue
    if id.key() == key and (@was_begun(id) or @was_joined(id)) { ids.push_unique(id) }
  }

  ids
}

pub fn Shelf.keep(edit self, id: WeddingId, work: Work, is_finished: Bool) {
  claim @work_for(id) == work and @was_joined(id) == (is_finished or (old self).was_joined(id))

  // It costs no other wedding anything.
  claim every other: WeddingId {
    other == id
      or (@work_for(other) == (old self).work_for(other)
        and @was_joined(other) == (old self).was_joined(other))
  }

  @works.retain((key, _) => key != id.key())
  @works[id.key()] = work
  @latest = id.key()
  if is_finished and not @was_joined(id) { @joined.push(id.key()) }
}
