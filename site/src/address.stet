// The page's address names the wedding, so any puzzle can be bookmarked or sent to a friend.
import router
import worker
import ./game
import ./rules/bed { Bed }
import ./rules/grade { Grade }
import ./rules/wedding { Wedding, WeddingId }
import ./shelf

pub type Arrival = waiting | here | unknown | failed

pub var arrival = Arrival.waiting

live key = router.query("wedding")

task follow_address {
  restart on @key

  asked_for = @key else return router.replace(link_to(shelf.latest()))
  @arrival = :waiting
  @arrival = await admit(asked_for)
}

fn admit(key: Str) -> Arrival {
  id = WeddingId.parse(key) else return :unknown
  wedding = match id {
    :from_album(_) => Wedding(id)
    :invented(_, _, _) => await worker.run(() => Wedding(id)) else return :failed
  }

  game.begin(wedding)
  :here
}

pub fn link_to(id: WeddingId) -> Href { "?wedding={id.key()}" }

pub fn meet_new_couple(grade: Grade, bed: Bed) {
  router.push(link_to(:invented(grade, bed, u32(Random.below(1_000_000)))))
}
