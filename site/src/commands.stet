// The keyboard's shortcuts.
import widgets/shortcuts { Command }
import ./board/hand
import ./editing
import ./focus

// Each of these first lets go of what's in hand. `dismiss` then also closes the open card, or stops
// lighting up a team or a finding.
pub type Action = undo | redo | cut_wire | remove_stage | dismiss

pub live all: List<Command<Action>> = [
  Command { id: :undo, label: "Undo", keys: "mod+z" },
  Command { id: :redo, label: "Redo", keys: "mod+shift+z" },
  Command {
    id: if hand.wire is none { :remove_stage } else { :cut_wire },
    label: "Cut the wire in hand, or remove the chosen card",
    keys: "delete",
  },
  Command { id: :dismiss, label: "Let go of a wire or a card", keys: "escape" },
]

// Delete's meaning moves on from the wire to the card, so it acts only as it's first pressed.
pub fn run_for_key(wanted: Action, key: KeyEvent) {
  is_delete = wanted is :cut_wire | :remove_stage
  if not (is_delete and key.repeat) { run(wanted) }
}

pub fn run(wanted: Action) {
  held = hand.wire
  hand.let_go()
  match wanted {
    :undo => editing.undo_change()
    :redo => editing.redo_change()
    :cut_wire => if held is some(from) { editing.change(:cut(from)) }
    :remove_stage => if focus.subject is :stage(id) {
      focus.choose(:nothing)
      editing.change(:remove_stage(id))
    }
    :dismiss => focus.choose(:nothing)
  }
}
