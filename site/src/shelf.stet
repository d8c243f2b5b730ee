// What the browser keeps between visits.
import json { Json }
import storage
import ./game
import ./rules/wedding { WeddingId }
import ./rules/work { Work }

// Each wedding goes by its key. One stays in `joined` even if it's unpicked to be played again.
data Shelf { works: Map<Text, Work> = Map(), joined: List<Text> = [], latest: Text = "" }
Shelf is Json

live shelf = storage.slot("two-quilts", Shelf {}, on.outside_change: game.hear_other_tab())

pub fn work_for(id: WeddingId) -> Work { @shelf.value.works.get(id.key()) else Work {} }

pub fn was_begun(id: WeddingId) -> Bool { work_for(id) != Work {} }
pub fn was_joined(id: WeddingId) -> Bool { @shelf.value.joined.has(id.key()) }

// The wedding that was last worked on, or the first of the album.
pub fn latest() -> WeddingId { WeddingId.parse(@shelf.value.latest) else :from_album(1) }

pub fn keep(id: WeddingId, work: Work, is_finished: Bool) {
  @shelf.change(it => {
    it.works[id.key()] = work
    it.latest = id.key()
    if is_finished and not it.joined.has(id.key()) { it.joined.push(id.key()) }
  })
}
