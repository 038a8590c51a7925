// The keyboard's shortcuts.
import widgets/shortcuts { Command }
import ./board/hand
import ./editing
import ./focus

pub type Action = undo | redo | cut_wire | remove_stage | let_go

pub live all: List<Command<Action>> = [
  Command { id: :undo, label: "Undo", keys: "mod+z" },
  Command { id: :redo, label: "Redo", keys: "mod+shift+z" },
  Command {
    id: if hand.wire is none { :remove_stage } else { :cut_wire },
    label: "Cut the wire in hand, or remove the chosen card",
    keys: "delete",
  },
  Command { id: :let_go, label: "Let go of a wire or a card", keys: "escape" },
]

// Delete's meaning moves on from the wire to the card, so it acts only as it's first pressed.
pub fn run_for_key(wanted: Action, key: KeyEvent) {
  if not key.repeat or wanted is :undo | :redo | :let_go { run(wanted) }
}

pub fn run(wanted: Action) {
  held = hand.wire
  hand.let_go()
  match wanted {
    :undo => editing.undo_change()
    :redo => editing.redo_change()
    :cut_wire => if held is some(from) { editing.change(:cut(from)) }
    :remove_stage => if focus.subject is :stage(id) {
      focus.choose(:nothing)
      editing.change(:remove_stage(id))
    }
    :let_go => focus.choose(:nothing)
  }
}
