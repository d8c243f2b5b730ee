// The state of the game, and every move that the player can make.
import extra/undo { History }
import ./rules/clashes
import ./rules/explain { explain }
import ./rules/grid { Motif }
import ./rules/hint { Hint, find_hint, follow }
import ./rules/pair { Overlap, Place }
import ./rules/wedding { Wedding }
import ./rules/work { Work }
import ./shelf

pub var wedding = Wedding(:from_album(1))
pub var history = History<Work>.new()

// The motif in hand, or none for the scissors.
pub var chosen: Motif? = Motif.heart
pub var is_chalking = false

var picked: Overlap? = none
var wants_hint = false

// The work that the history leads up to, by which another tab's change to it is noticed.
var last_seen = Work {}

pub live pair = @wedding.puzzle.pair
pub live work = shelf.work_for(@wedding.id)
pub live board = @work.board(@pair)
pub live is_finished = @work.is_finished(@wedding.puzzle)

// The overlap that the player is trying. It's always open, and is never the last one.
pub live trial = @board.open.first_where(it => @picked == it and @board.pinned() is none)
pub live laid = if @trial is none { @board.pinned() } else { @trial }

pub live clashes_to_cross_off = clashes.to_cross_off(@work, @pair)

pub live hint: Hint? = if @wants_hint { find_hint(@wedding.puzzle, @work) } else { none }
pub live explanation = @hint.map(it => explain(@wedding, @board, it))

pub fn begin(take wedding: Wedding) {
  @wedding = wedding
  clear_bench()
}

// The scissors and the chalk are never in hand together.
pub fn choose(motif: Motif?) {
  @chosen = motif
  if motif is none { @is_chalking = false }
}

pub fn toggle_chalking() {
  @is_chalking = not @is_chalking
  if @chosen is none { @chosen = :heart }
}

// Sewing a motif where it already is unpicks it.
pub fn use_tool(place: Place) {
  there = @board.cloth.at(place)
  if @is_chalking {
    chalk(place)
  } else if there is none and @chosen is none {
    make_move(it => it.rub_out(@pair, place, Motif.all))
  } else {
    make_move(it => it.sew(@pair, place, if there == @chosen { none } else { @chosen }))
  }
}

pub fn chalk(place: Place) {
  if @chosen is some(motif) { make_move(it => it.toggle_chalk(@pair, place, motif)) }
}

// The first press on an overlap tries it, the second crosses it off, and the third reopens it.
pub fn pick(overlap: Overlap) {
  if @trial == overlap { return cross_off_trial() }
  make_move(it => it.reopen(overlap))
  @picked = overlap
  dismiss_hint()
}

pub fn cross_off_trial() {
  overlap = @trial else return
  make_move(it => { _ = it.cross_off(@pair, overlap) })
  @picked = none
}

pub fn cross_off_clashes() {
  if @trial is some(overlap) and @clashes_to_cross_off.has(overlap) { @picked = none }
  make_move(it => clashes.cross_off(edit it, @pair))
}

pub fn ask_for_hint() {
  @wants_hint = true
  @picked = if @hint is some(:step(:cross_off(overlap, _))) { overlap } else { none }
}

pub fn follow_hint() {
  if @hint is some(hint) { make_move(it => follow(edit it, @wedding.puzzle, hint)) }
}

pub fn dismiss_hint() { @wants_hint = false }

pub fn restart() {
  make_move(it => it = Work {})
  @picked = none
}

pub fn undo_move() {
  var next = copy @work
  if @history.undo(edit next) { save(next) }
}

pub fn redo_move() {
  var next = copy @work
  if @history.redo(edit next) { save(next) }
}

// If the other tab changed this wedding, Undo would erase its work.
pub fn hear_other_tab() {
  if @work != @last_seen { clear_bench() }
}

// Drops what was only true of the work that was on the bench before.
fn clear_bench() {
  @last_seen = @work
  @history.clear()
  @picked = none
  dismiss_hint()
}

fn make_move(change: fn(edit Work)) {
  var next = copy @work
  change(edit next)
  if next == @work { return }
  @history.record(@work)
  save(next)
}

fn save(next: Work) {
  dismiss_hint()
  @last_seen = next
  shelf.keep(@wedding.id, next, next.is_finished(@wedding.puzzle))
}
