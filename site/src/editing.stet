// Every way that the page changes the tournament: by an edit, by opening another, and by Undo and
// Redo. In a tab that was behind another, each of them only catches up.
import widgets/toasts
import ./history { Arrival, Step }
import ./rules/edits { Edit }
import ./rules/formats { Format }
import ./rules/objections { Objection }
import ./rules/plan { Refusal }
import ./rules/tournament { Tournament }
import ./saving
import ./words

// Makes the change as one step that can be undone, or says why not and returns false.
pub fn change(wanted: Edit) -> ignorable Bool {
  require wanted is not :use_format(_) | :replace(_)  // Only `open` keeps the work that's replaced.

  if saving.catch_up() == :was_behind { return false }
  before = saving.shown()
  after = apply_or_explain(before.cup, wanted) else return false
  saving.save(after)
  if after != before.cup { history.record(before, :edited) }
  true
}

// A `whole` tournament is a file's, or the example.
pub type Opening = format(Format) | whole(Tournament) | shelved(Tournament)

// Opens it as one step that can be undone, or says why not and returns false. Work that it replaces
// goes on the shelf.
pub fn open(wanted: Opening) -> Bool {
  (replacement, arrival): (Edit, Arrival) = match wanted {
    :format(format) => (:use_format(format), :from_format)
    :whole(cup) => (:replace(cup), :opened)
    :shelved(cup) => (:replace(cup), :from_shelf)
  }

  if saving.catch_up() == :was_behind { return false }
  before = saving.shown()
  after = apply_or_explain(before.cup, replacement) else return false
  if after == before.cup {
    toasts.show("That's already open.")
    return false
  }

  save_step(before, Step { cup: after, arrival })
  history.record(before, arrival)
  true
}

fn apply_or_explain(cup: Tournament, wanted: Edit) -> Tournament? {
  edits.apply(cup, wanted) catch problem {
    message: Text = match problem {
      Refusal(refusal) => words.refusal(cup.plan, refusal)
      Objection(objection) => objection.message
    }

    toasts.show(message, kind: :error, duration: 8s)
    return none
  }
}

pub fn undo_change() {
  if saving.catch_up() == :was_behind { return }
  undone = saving.shown()
  earlier = history.go_back(undone) else return

  // One that came off the shelf goes back on, or a reload would lose it along with Redo.
  if undone.arrival == :from_shelf {
    saving.save_from_shelf(earlier, undone.work())
  } else {
    saving.save(earlier.cup)
  }
}

pub fn redo_change() {
  if saving.catch_up() == :was_behind { return }
  before = saving.shown()
  next = history.go_forward(before) else return
  save_step(before, next)
}

// Saves a step forward, whether it's new or redone.
fn save_step(before: Step, next: Step) {
  match next.arrival {
    :edited => saving.save(next.cup)
    :opened | :from_format => saving.save_opened(next.cup, before.work())
    :from_shelf => saving.save_from_shelf(next, before.work())
  }
}
