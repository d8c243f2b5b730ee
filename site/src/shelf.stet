// What the browser keeps between visits.
import storage
import ./game
import ./rules/saves { Shelf, read_shelf }
import ./rules/wedding { WeddingId }
import ./rules/work { Work }

live shelf = storage.slot(
  "two-quilts",
  Shelf {},
  from_text: read_shelf,
  on.outside_change: game.hear_other_tab(),
)

pub fn work_for(id: WeddingId) -> Work { @shelf.value.work_for(id) }

pub fn was_begun(id: WeddingId) -> Bool { @shelf.value.was_begun(id) }
pub fn was_joined(id: WeddingId) -> Bool { @shelf.value.was_joined(id) }
pub fn played() -> List<WeddingId> { @shelf.value.played() }

// The wedding that was last worked on, or the first of the album.
pub fn latest() -> WeddingId { WeddingId.parse(@shelf.value.latest) else :from_album(1) }

pub fn keep(id: WeddingId, work: Work, is_finished: Bool) {
  @shelf.change(it => it.keep(id, work, is_finished))
}
