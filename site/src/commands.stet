// The keyboard's shortcuts.
import widgets/shortcuts { Command }
import ./board/hand
import ./desk
import ./focus

pub type Action = undo | redo | remove | let_go

pub const all: List<Command<Action>> = [
  Command { id: :undo, label: "Undo", keys: "mod+z" },
  Command { id: :redo, label: "Redo", keys: "mod+shift+z" },
  Command { id: :remove, label: "Cut the wire in hand", keys: "delete" },
  Command { id: :let_go, label: "Let go of a wire or a selection", keys: "escape" },
]

pub fn run(wanted: Action) {
  held = hand.wire
  hand.let_go()
  match wanted {
    :undo => desk.undo_change()
    :redo => desk.redo_change()
    :remove => if held is some(from) { desk.change(:cut(from)) }
    :let_go => focus.choose(:nothing)
  }
}
