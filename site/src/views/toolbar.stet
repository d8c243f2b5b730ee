// The sewing basket, which stays in reach at the bottom of the window.
import icons { Icon }
import ../game
import ../rules/grid { Motif }
import ../rules/pair { Side }
import ../rules/work { Work }
import ./block { Swatch }
import ./chart_card { chart_id }
import ./overlap_map { map_id }

pub view Toolbar() {
  <div class="toolbar" class.chalking={game.is_chalking}>
    <div class="fabrics" role="group" aria-label="Motif to sew">
      for motif in Motif.all {
        <button
          class="plain fabric"
          aria-label="Choose {motif.plural}"
          aria-pressed={game.chosen == motif}
          on.click={game.choose(motif)}
        >
          <Swatch motif={motif}/>
        </button>
      }
      <button class="plain tool" aria-pressed={game.chosen is none} on.click={game.choose(none)}>
        <Icon name={icons.scissors}/>"Unpick"
      </button>
    </div>
    <div class="actions">
      <button class="plain tool" aria-pressed={game.is_chalking} on.click={game.toggle_chalking()}>
        <Icon name={icons.pencil}/>"Rule out"
      </button>
      <button class="plain tool" on.click={game.ask_for_hint()}>
        <Icon name={icons.lightbulb}/>"Hint"
      </button>
      <button class="plain tool" disabled={not game.history.can_undo()} on.click={game.undo_move()}>
        <Icon name={icons.undo_2}/>"Undo"
      </button>
      <button class="plain tool" disabled={not game.history.can_redo()} on.click={game.redo_move()}>
        <Icon name={icons.redo_2}/>"Redo"
      </button>
      <button class="plain tool" disabled={game.work == Work {}} on.click={game.restart()}>
        <Icon name={icons.rotate_ccw}/>"Restart"
      </button>
    </div>
    <div class="jumps" role="group" aria-label="Go to">
      <ChartJump side={:left}/>
      <button class="plain tool" aria-label="Go to the map" on.click={go_to(map_id)}>
        <Icon name={icons.map}/>"Map"
      </button>
      <ChartJump side={:right}/>
    </div>
  </div>
}

view ChartJump(side: Side) {
  family = game.wedding.family(side)

  <button class="plain tool" aria-label="Go to the {family} chart" on.click={go_to(chart_id(side))}>
    <Icon name={icons.grid_3x3}/>{family}
  </button>
}

// The focus goes too, so that Tab and a screen reader carry on from there.
fn go_to(id: Str) {
  Window.focus(id)
  Window.scroll_to(id)
}
