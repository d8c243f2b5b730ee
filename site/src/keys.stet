// Keyboard shortcuts. The arrow keys belong to each square.
import widgets/shortcuts { Command, Listener }
import ./game
import ./rules/grid { Motif }

pub type Shortcut = choose(Motif?) | chalk | cross_off | hint | undo | redo

pub const commands: List<Command<Shortcut>> = [
  Command { id: :choose(:heart), label: "Hearts", keys: "1" },
  Command { id: :choose(:star), label: "Stars", keys: "2" },
  Command { id: :choose(:tree), label: "Trees", keys: "3" },
  Command { id: :choose(:moon), label: "Moons", keys: "4" },
  Command { id: :choose(none), label: "Unpick", keys: "5" },
  Command { id: :chalk, label: "Rule out", keys: "r" },
  Command { id: :cross_off, label: "Cross off", keys: "x" },
  Command { id: :hint, label: "Hint", keys: "h" },
  Command { id: :undo, label: "Undo", keys: "mod+z" },
  Command { id: :redo, label: "Redo", keys: "mod+shift+z" },
]

var listener = Listener()

pub fn press(event: KeyEvent) {
  shortcut = @listener.press(event, commands) else return
  match shortcut {
    :choose(motif) => game.choose(motif)
    :chalk => game.toggle_chalking()
    :cross_off => game.cross_off_trial()
    :hint => game.ask_for_hint()
    :undo => game.undo_move()
    :redo => game.redo_move()
  }
}
