// One square of a chart.
import ../game
import ../rules/grid { Distance, Motif }
import ../rules/pair { Place }
import ./block { Swatch }

// `pointed_at` is the square that the pointer or the focus came to last. Its twin is marked, so
// that the eye can find it.
pub view SquareButton(place: Place, is_tab_stop: Bool, edit pointed_at: Place?, on.focus) {
  live motif = game.board.cloth.at(place)
  live is_given = game.work.is_given(game.pair, place)
  live chalked =
    Motif.all.filter(it => @motif is none and game.work.is_chalked(game.pair, place, it))
  live twin = game.board.twin(game.laid, place)

  // The motif that the overlap would lay here, unless it's here already.
  live tracing: Motif? = if @twin is some(twin) and game.board.cloth.at(twin) != @motif {
    game.board.cloth.at(twin)
  } else {
    none
  }

  fn label() -> Text {
    var text = "{game.wedding.name_of(place)}: {@motif?.name else "empty"}"
    if @is_given { text.add(", given") }
    for ruled_out in @chalked { text.add(", not a {ruled_out.name}") }
    if @tracing is some(other) { text.add(", under a {other.name}") }
    text
  }

  fn leave() {
    if @pointed_at == place { @pointed_at = none }
  }

  <button
    id={id_of(place)}
    tabindex={if is_tab_stop { 0 } else { -1 }}
    class="plain square"
    class.given={@is_given}
    aria-label={label()}
    class.clash={@motif is not none and @tracing is not none}
    class.hinted={game.explanation is some(words) and words.focus.has(place)}
    class.echo={@twin is not none and @twin == @pointed_at}
    on.pointerenter={@pointed_at = place}
    on.pointerleave={leave()}
    on.contextmenu.prevent={game.chalk(place)}
    on.focus={
      @pointed_at = place
      on.focus()
    }
    on.blur={leave()}
    on.keydown.up={press_arrow(event, place, -1, 0)}
    on.keydown.down={press_arrow(event, place, 1, 0)}
    on.keydown.left={press_arrow(event, place, 0, -1)}
    on.keydown.right={press_arrow(event, place, 0, 1)}
    on.click={game.use_tool(place)}
  >
    if @motif is some(motif) {
      <span class="cloth" key={motif}><Swatch motif={motif}/></span>
    }
    for ruled_out in @chalked {
      <span class="chalk no-{ruled_out.name}"><Swatch motif={ruled_out}/></span>
    }
    if @tracing is some(tracing) { <span class="tracing"><Swatch motif={tracing}/></span> }
  </button>
}

fn press_arrow(event: KeyEvent, from: Place, down: Distance, across: Distance) {
  // With one of these held, an arrow is the browser's, as Alt+Left is its Back.
  if event.alt or event.ctrl or event.meta { return }
  event.prevent_default()
  square = from.square.moved(down, across) else return
  to = Place { side: from.side, square }
  if game.pair.has(to) { Window.focus(id_of(to)) }
}

pub fn id_of(place: Place) -> HtmlName {
  if place.side == :left { "left-{place.square.name()}" } else { "right-{place.square.name()}" }
}
