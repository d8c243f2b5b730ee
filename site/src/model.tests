// A plain model of the workbench, which calls none of the game's moves. The page and the model take
// the same presses, and after each one every square, tile and tool has to read as the model says.
import random { Rng }
import test_tabs { BrowserTab, css, open_tab }
import ./rules/grid { Motif }
import ./rules/pair { Overlap, Pair, Place }
import ./rules/wedding { AlbumPage, Wedding }

with test_tabs

data Marks {
  sewn: Map<Place, Motif> = Map(),
  chalk: Set<(Place, Motif)> = Set(),
  crossed: Set<Overlap> = Set(),
}

type Model {
  pair: Pair,
  marks: Marks = Marks {},
  past: List<Marks> = [],
  future: List<Marks> = [],
  in_hand: Motif? = Motif.heart,
  has_chalk: Bool = false,
  last_tile: Overlap? = none,
}

type Press =
  | square(Place)
  | right_click(Place)
  | tile(Overlap)
  | clashes
  | fabric(Motif)
  | scissors
  | chalk
  | undo
  | redo
  | restart

fn Model.pinned(self) -> Overlap? {
  open = @pair.overlaps.filter(it => not @marks.crossed.has(it))
  if open.size == 1 { open[0] } else { none }
}

fn Model.tried(self) -> Overlap? {
  tile = try @last_tile
  if @pinned() is none and not @marks.crossed.has(tile) { tile } else { none }
}

fn Model.laid(self) -> Overlap? {
  if @pinned() is none { @tried() } else { @pinned() }
}

fn Model.under(self, laid: Overlap?, place: Place) -> Place? {
  overlap = try laid
  @pair.places().first_where(other => {
    (left, right) = if place.side == :left {
      (place.square, other.square)
    } else {
      (other.square, place.square)
    }

    other.side != place.side
      and left.row == right.row + overlap.down
      and left.column == right.column + overlap.across
  })
}

// The square itself, and then any that it's pinned to.
fn Model.layers(self, place: Place) -> List<Place> {
  if @under(@pinned(), place) is some(twin) { [place, twin] } else { [place] }
}

// The motif that shows, and whether a family gave it.
fn Model.top(self, place: Place) -> (Motif?, Bool) {
  for layer in @layers(place) {
    if @pair.given().at(layer) is some(motif) { return (motif, true) }
    if @marks.sewn.get(layer) is some(motif) { return (motif, false) }
  }

  (none, false)
}

fn Model.ruled_out(self, place: Place) -> List<Motif> {
  if @top(place).0 is not none { return [] }
  Motif.all.filter(motif => @layers(place).any(layer => @marks.chalk.has((layer, motif))))
}

// Whether the overlap lays two different motifs on each other. `given_only` leaves out the sewing.
fn Model.would_clash(self, overlap: Overlap, given_only: Bool = false) -> Bool {
  @pair.places().any(place => {
    (one, is_one_given) = @top(place)
    if one is none { return false }
    (other, is_other_given) = @top(@under(overlap, place) else return false)
    other is not none and one != other and (not given_only or (is_one_given and is_other_given))
  })
}

// Whether what shows on either chart breaks one of its bans or counts.
fn Model.is_marked(self) -> Bool {
  shown = Map.of(@pair.places(), place => (place, @top(place).0))
  for place, motif in shown {
    chart = @pair.chart(place.side)
    var row = List<Motif?>()
    for other, theirs in shown {
      if other.side != place.side { continue }
      (down, across) =
        (other.square.row - place.square.row, other.square.column - place.square.column)
      if down == 0 { row.push(theirs) }
      is_beside = down * down + across * across == 1
      if is_beside and chart.bans.any(ban => motif == ban.one and theirs == ban.other) {
        return true
      }
    }

    for count in chart.counts.filter(it => it.row == place.square.row) {
      held = row.count(it => it == count.motif)
      if held > count.wanted or held + row.count(it => it is none) < count.wanted { return true }
    }
  }

  false
}

// What "Cross off clashes" would cross off.
fn Model.doomed(self) -> List<Overlap> {
  if @is_marked() { return [] }
  open = @pair.overlaps.filter(it => not @marks.crossed.has(it))
  var doomed = open.filter(it => @would_clash(it))
  if doomed == open {
    _ = doomed.remove(open.find_where(it => not @would_clash(it, given_only: true)) else 0)
  }

  doomed
}

fn Model.use_chalk(edit self, place: Place) {
  motif = @in_hand else return
  if @ruled_out(place).has(motif) {
    for layer in @layers(place) { _ = @marks.chalk.swap_remove((layer, motif)) }
  } else if @top(place).0 is none {
    _ = @marks.chalk.add((place, motif))
  }
}

fn Model.use_needle(edit self, place: Place) {
  there = @top(place).0
  layers = @layers(place)
  if @pair.given().at(place) is not none { return }
  wanted = if there == @in_hand { none } else { @in_hand }

  // The other layer keeps its own motif if that's wanted, or if it lay under what's being unpicked.
  for layer in layers {
    own = @marks.sewn.get(layer) else continue
    stays = layer != place and (wanted == own or (wanted is none and there != own))
    if not stays { _ = @marks.sewn.swap_remove(layer) }
  }

  match @in_hand {
    some(motif) => if there != motif and layers.all(it => @pair.given().at(it) is none) {
      @marks.sewn[place] = motif
    }
    none => if there is none { @marks.chalk.retain(mark => not layers.has(mark.0)) }
  }
}

fn Model.press(edit self, press: Press) {
  before = copy @marks
  match press {
    :square(place) => if @has_chalk { @use_chalk(place) } else { @use_needle(place) }
    :right_click(place) => @use_chalk(place)
    :tile(overlap) if @tried() == overlap => {
      _ = @marks.crossed.add(overlap)
      @last_tile = none
    }
    :tile(overlap) => {
      _ = @marks.crossed.swap_remove(overlap)
      @last_tile = overlap
    }
    :clashes => for overlap in @doomed() {
      if @tried() == overlap { @last_tile = none }
      _ = @marks.crossed.add(overlap)
    }
    :fabric(motif) => @in_hand = motif
    :scissors => (@in_hand, @has_chalk) = (none, false)
    :chalk => (@in_hand, @has_chalk) = (some(@in_hand else :heart), not @has_chalk)
    :restart => if @marks != Marks {} { (@marks, @last_tile) = (Marks {}, none) }
    :undo => {
      @marks = @past.pop() else return
      return @future.push(before)
    }
    :redo => {
      @marks = @future.pop() else return
      return @past.push(before)
    }
  }

  if @marks == before { return }
  @past.push(before)
  @future.clear()
}

fn square_id(place: Place) -> Text { "#{place.side.name}-{place.square.name()}" }

fn Model.tile_id(self, overlap: Overlap) -> Text {
  ".tile:nth-child({(@pair.overlaps.find(overlap) else panic("not on the map")) + 1})"
}

fn Model.press_page(self, tab: BrowserTab, press: Press) {
  match press {
    :square(place) => tab.click(css(square_id(place)))
    :right_click(place) => tab.right_click(css(square_id(place)))
    :tile(overlap) => tab.click(css(@tile_id(overlap)))
    :clashes => if tab.is_enabled("Cross off clashes") { tab.click("Cross off clashes") }
    :fabric(motif) => tab.click("Choose {motif.plural}")
    :scissors => tab.click("Unpick")
    :chalk => tab.click("Rule out")
    :undo => if tab.is_enabled("Undo") { tab.click("Undo") }
    :redo => if tab.is_enabled("Redo") { tab.click("Redo") }
    :restart => if tab.is_enabled("Restart") { tab.click("Restart") }
  }
}

fn when(condition: Bool, words: Str) -> Text {
  if condition { words } else { "" }
}

// Each control, as `screen` writes it.
fn Model.controls(self, wedding: Wedding) -> List<Text> {
  squares = @pair.places().map(place => {
    (motif, is_given) = @top(place)
    notes = @ruled_out(place).map(it => ", not a {it.name}").join("")
    traced = @tracing(place).map(it => ", under a {it.name}") else ""
    "[{wedding.name_of(place)}: {motif?.name else "empty"}{when(is_given, ", given")}{notes}{traced}]"
  })

  tiles = @pair.overlaps.map(it => {
    "[{@pair.name_of(it)}{when(@marks.crossed.has(it), ", crossed off")}{when(@laid() == it, ", on")}]"
  })

  fabrics = Motif.all.map(it => "[Choose {it.plural}{when(@in_hand == it, ", on")}]")
  squares + tiles + fabrics + [
    "[Cross it off{when(@tried() is none, ", disabled")}]",
    "[Cross off clashes{when(@doomed().is_empty(), ", disabled")}]",
    "[Unpick{when(@in_hand is none, ", on")}]",
    "[Rule out{when(@has_chalk, ", on")}]",
    "[Undo{when(@past.is_empty(), ", disabled")}]",
    "[Redo{when(@future.is_empty(), ", disabled")}]",
    "[Restart{when(@marks == Marks {}, ", disabled")}]",
  ]
}

fn Model.tracing(self, place: Place) -> Motif? {
  other = @top(try @under(@laid(), place)).0
  if other == @top(place).0 { none } else { other }
}

// Each selector of something that's drawn, with just the elements that should match it.
fn Model.drawings(self) -> List<(Text, List<Text>)> {
  var blocks = List<Text>(), givens = List<Text>(), clashes = List<Text>()
  for place in @pair.places() {
    id = square_id(place)
    (shown, is_given) = @top(place)
    if is_given { givens.push("{id}.given") }
    if shown is some(motif) { blocks.push("{id} .cloth [data-motif={motif.name}]") }
    for motif in @ruled_out(place) {
      blocks.push("{id} .chalk.no-{motif.name} [data-motif={motif.name}]")
    }

    traced = @tracing(place) else continue
    blocks.push("{id} .tracing [data-motif={traced.name}]")
    if shown is not none { clashes.push("{id}.clash") }
  }

  crossed = @pair.overlaps.filter(it => @marks.crossed.has(it)).map(it => @tile_id(it))
  var pins = List<Text>(), chalking = List<Text>()
  if @pinned() is some(only) {
    pins = ["{@tile_id(only)}.pinned", ".side-left .patch.pinned", ".side-right .patch.pinned"]
  }

  if @has_chalk { chalking.push(".toolbar.chalking") }
  [
    (".square .block", blocks),
    (".given", givens),
    (".clash", clashes),
    (".crossed, .cross", crossed.flat_map(tile => ["{tile}.crossed", "{tile} .cross"])),
    (".pinned", pins),
    (".chalking", chalking),
  ]
}

fn Model.empty_twins(self, overlap: Overlap) -> (Place, Place)? {
  for place in @pair.places() {
    twin = @under(overlap, place) else continue
    if @top(place).0 is none and @top(twin).0 is none { return (place, twin) }
  }

  none
}

// Presses keep to two pairs of squares that one overlap would pin together, and one more, so that
// they often meet. Halfway through, all the other overlaps are crossed off. Chance seldom pins two
// sewn squares that clash, so such a pair is sewn just before that, and one is pressed just after.
fn random_presses(model: Model, edit rng: Rng) -> List<Press> {
  pair = model.pair
  last = rng.sample(pair.overlaps, 1)[0]
  shared = rng.sample(pair.places().filter(it => model.under(last, it) is not none), 2)
  places = shared + shared.filter_map(it => model.under(last, it)) + rng.sample(pair.places(), 1)
  (one, twin) = model.empty_twins(last) else (places[0], places[2])
  var presses = List<Press>()
  for turn in 0..40 {
    if turn == 20 {
      presses.extend([:scissors, :fabric(:heart), :square(one), :fabric(:star), :square(twin)])
      for other in pair.overlaps.filter(it => it != last) {
        presses.extend([:tile(other), :tile(other)])
      }

      presses.extend([:fabric(rng.sample(Motif.all[..3], 1)[0]), :square(one)])
    }

    presses.push(match rng.below(30) {
      0..=10 => :square(rng.sample(places, 1)[0])
      11..=14 => :right_click(rng.sample(places, 1)[0])
      15..=18 => :fabric(rng.sample(Motif.all, 1)[0])
      19 | 20 => :tile(rng.sample(pair.overlaps, 1)[0])
      21 | 22 => :scissors
      23 | 24 => :chalk
      25 | 26 => :undo
      27 | 28 => :redo
      else => :restart
    })
  }

  presses
}

fn Model.after(self, presses: [Press]) -> Model {
  var model = copy self
  for press in presses { model.press(press) }
  model
}

// Sews at random where the charts may meet, so that more and more overlaps clash. A square that
// gets marked is taken back, once "Cross off clashes" has been tried with it. Most other presses of
// that are undone, to leave the next one something to do. For the last, only those that clash are
// open.
fn clashing_presses(start: Model, edit rng: Rng) -> List<Press> {
  pair = start.pair
  edges = pair.places().filter(place => pair.overlaps.all(it => pair.twin(it, place) is not none))
  var presses = List<Press>()
  for _ in 0..6 {
    for place in rng.sample(edges, 2) {
      presses.extend([:fabric(rng.sample(Motif.all, 1)[0]), :square(place)])
      if start.after(presses).is_marked() { presses.extend([:clashes, :undo]) }
    }

    presses.extend([:right_click(rng.sample(edges, 1)[0]), :tile(rng.sample(pair.overlaps, 1)[0])])
    presses.push(:clashes)
    if rng.below(4) > 0 { presses.push(:undo) }
  }

  for overlap in start.after(presses).marks.crossed { presses.push(:tile(overlap)) }
  reopened = start.after(presses)
  for overlap in pair.overlaps.filter(it => not reopened.would_clash(it)) {
    if start.after(presses).tried() != overlap { presses.push(:tile(overlap)) }
    presses.push(:tile(overlap))
  }

  presses + [:clashes]
}

fn compare_with_page(number: AlbumPage, draw: fn(Model, edit Rng) -> List<Press>) {
  wedding = Wedding(:from_album(number))
  tab = open_tab("/?wedding={number}")
  var model = Model { pair: wedding.puzzle.pair }, rng = random.new(number)
  for press in draw(model, edit rng) {
    model.press_page(tab, press)
    model.press(press)
    screen = tab.screen()
    expect model.controls(wedding).filter(control => not screen.contains(control)) == []
    for (selector, wanted) in model.drawings() {
      expect tab.count(css(selector)) == wanted.size
      expect wanted.is_empty() or tab.count(css(wanted.join(", "))) == wanted.size
    }
  }
}

test "the workbench agrees with a plain model after every press" {
  set_time_limit(240s)
  compare_with_page(each(1..=9), random_presses)
}

test "crossing off clashes agrees with the plain model, however wrong the sewing is" {
  set_time_limit(240s)
  compare_with_page(each(1, 3, 5, 7, 9), clashing_presses)
}
