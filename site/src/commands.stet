// The keyboard's shortcuts.
import widgets/shortcuts { Command }
import ./board/hand
import ./desk
import ./focus

pub type Action = undo | redo | let_go

pub const all: List<Command<Action>> = [
  Command { id: :undo, label: "Undo", keys: "mod+z" },
  Command { id: :redo, label: "Redo", keys: "mod+shift+z" },
  Command { id: :let_go, label: "Let go of a wire or a selection", keys: "escape" },
]

pub fn run(wanted: Action) {
  hand.let_go()
  match wanted {
    :undo => desk.undo_change()
    :redo => desk.redo_change()
    :let_go => focus.choose(:nothing)
  }
}
