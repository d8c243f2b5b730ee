// One square of a chart.
import ../game
import ../rules/pair { Place }
import ./block { Swatch }

pub view SquareButton(place: Place) {
  live motif = game.board.cloth.at(place)
  live is_heirloom = game.work.is_heirloom(game.pair, place)

  <button
    id={id_of(place)}
    class="plain square"
    class.heirloom={@is_heirloom}
    aria-label="{game.wedding.name_of(place)}: {@motif?.name else "empty"}{if @is_heirloom { ", given" } else { "" }}"
    on.click={game.use_tool(place)}
  >
    if @motif is some(motif) {
      <span class="cloth" key={motif}><Swatch motif={motif}/></span>
    }
  </button>
}

fn id_of(place: Place) -> HtmlName {
  if place.side == :left { "left-{place.square.name()}" } else { "right-{place.square.name()}" }
}
