// The player's work on every wedding, as it's saved.
import json { Json }
import ./wedding { WeddingId }
import ./work { Work }

// Each wedding goes by its key. One stays in `joined` even if it's unpicked to be played again.
pub data Shelf { works: Map<Text, Work> = Map(), joined: List<Text> = [], latest: Text = "" }
Shelf is Json

pub fn Shelf.work_for(self, id: WeddingId) -> Work { @works.get(id.key()) else Work {} }

pub fn Shelf.was_begun(self, id: WeddingId) -> Bool { @work_for(id) != Work {} }
pub fn Shelf.was_joined(self, id: WeddingId) -> Bool { @joined.has(id.key()) }

pub fn Shelf.keep(edit self, id: WeddingId, work: Work, is_finished: Bool) {
  @works[id.key()] = work
  @latest = id.key()
  if is_finished and not @was_joined(id) { @joined.push(id.key()) }
}
