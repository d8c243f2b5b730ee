// The sewing basket, which stays in reach at the bottom of the window.
import icons { Icon }
import ../game
import ../rules/grid { Motif }
import ../rules/work { Work }
import ./block { Swatch }

pub view Toolbar() {
  <div class="toolbar" class.chalking={game.is_chalking}>
    <div class="group" role="group" aria-label="Motif to sew">
      for motif in Motif.all {
        <button
          class="plain fabric"
          aria-label="Choose {motif.plural}"
          aria-pressed={game.chosen == motif}
          on.click={game.choose(motif)}
        >
          <Swatch motif={motif}/>
        </button>
      }
      <button class="plain tool" aria-pressed={game.chosen is none} on.click={game.choose(none)}>
        <Icon name={icons.scissors}/>"Unpick"
      </button>
    </div>
    <div class="group">
      <button class="plain tool" aria-pressed={game.is_chalking} on.click={game.toggle_chalking()}>
        <Icon name={icons.pencil}/>"Rule out"
      </button>
      <button class="plain tool" on.click={game.ask_for_hint()}>
        <Icon name={icons.lightbulb}/>"Hint"
      </button>
      <button class="plain tool" disabled={not game.history.can_undo()} on.click={game.undo_move()}>
        <Icon name={icons.undo_2}/>"Undo"
      </button>
      <button class="plain tool" disabled={not game.history.can_redo()} on.click={game.redo_move()}>
        <Icon name={icons.redo_2}/>"Redo"
      </button>
      <button class="plain tool" disabled={game.work == Work {}} on.click={game.start_over()}>
        <Icon name={icons.rotate_ccw}/>"Restart"
      </button>
    </div>
  </div>
}
