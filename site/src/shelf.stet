// What the browser keeps between visits.
import json { Json }
import storage
import ./game
import ./rules/wedding { WeddingId }
import ./rules/work { Work }

// Each wedding goes by its key. One stays in `joined` even if it's unpicked to be played again.
data Shelf { works: Map<Text, Work> = Map(), joined: List<Text> = [] }
Shelf is Json

// After another tab's change, Undo would erase that tab's work.
live shelf = storage.slot("two-quilts", Shelf {}, on.outside_change: game.forget_history())

pub fn work_for(id: WeddingId) -> Work { @shelf.value.works.get(id.key()) else Work {} }

pub fn keep(id: WeddingId, work: Work, is_finished: Bool) {
  @shelf.change(it => {
    it.works[id.key()] = work
    if is_finished and not it.joined.has(id.key()) { it.joined.push(id.key()) }
  })
}
