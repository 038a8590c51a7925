// The tournament that's being worked on, and the shelf of those that were replaced. They're saved
// in the browser, and only changed through here.
import json
import storage
import extra/undo
import widgets/toasts
import ./rules/edits { Edit }
import ./rules/example
import ./rules/findings
import ./rules/outlook
import ./rules/plan { Refusal, StageId, Target, TeamId }
import ./rules/shelf { Shelf }
import ./rules/tournament { Limit, Tournament, from_text }
import ./rules/trial { run }
import ./words

// How a tournament came to be on the desk, which decides what happens to it and to the one before
// it. Where the page can't tell, it counts as edited.
type Arrival = edited | opened | from_format | unshelved
type Step { cup: Tournament, arrival: Arrival }

// A format that hasn't been changed is nobody's work, and has no place on the shelf.
fn Step.work(self) -> Tournament? {
  if @arrival == :from_format { none } else { @cup }
}

var history = undo.History<Step>.new(max_steps: 200)
var arrival = Arrival.edited

live saved = storage.slot(
  "tournament",
  example.limfjord_cup(),
  from_text: from_text,
  on.outside_change: forget_steps(),
)

live shelved = storage.slot("replaced tournaments", Shelf(), shows_notice: false)

pub live replaced = @shelved.value.cups
pub live current = @saved.value
pub live plan = @current.plan
pub live settings = @current.settings
pub live feeders = @plan.feeders()
pub live outlooks = outlook.outlooks(@plan)
pub live report = findings.report(@plan, @settings)
pub live late_rematches = findings.rematches_where(@plan, is_early: false)
pub live trial = run(@plan)
pub live is_save_unreadable = @saved.is_unreadable
pub live is_shelf_unsaved = @shelved.has_failed
pub live is_untouched_format = @arrival == :from_format
pub live can_undo = @history.can_undo()
pub live can_redo = @history.can_redo()

// Whatever the page has come to show, by an edit, an undo or a file, a reload would read it back.
tested claim from_text(json.encode(@current)) == @current

// The last saved text that couldn't be read. The slot sets it aside when it saves over it.
pub fn unread_text() -> Text? {
  Storage.get(:local, if @is_save_unreadable { "tournament" } else { "tournament.unread" })
}

// The team that the trial results have brought to a seat or a rank.
pub fn team_at(target: Target) -> TeamId? {
  match target {
    :seat(_, _) => @trial.riders.get(try @feeders.get(target))
    :rank(rank) => @trial.table.get(rank)
  }
}

// A seat goes by its team, once that's known.
pub fn slot_name(id: StageId, seat: Int) -> Text {
  if team_at(:seat(id, seat)) is some(team) {
    @plan.teams[team]
  } else {
    words.slot(@plan, @feeders, id, seat)
  }
}

// A stage's scores only count, and only show, once all of its teams are known.
pub fn has_all_teams(id: StageId) -> Bool { @plan.seats(id).all(seat => team_at(seat) is not none) }

// Makes the change as one step that can be undone, or says why not and returns false. Work
// that's replaced goes on the shelf.
pub fn change(wanted: Edit, is_from_shelf: Bool = false) -> ignorable Bool {
  before = copy @current
  after = edits.apply(before, wanted) catch problem {
    message: Text = match problem {
      Refusal(refusal) => words.refusal(@plan, refusal)
      Limit(limit) => limit.message
    }

    toasts.show(message, kind: :error, duration: 8s)
    return false
  }

  how: Arrival = match wanted {
    :use_format(_) => :from_format
    :replace(_) => if is_from_shelf { :unshelved } else { :opened }
    else => :edited
  }

  is_already_open = how != :edited and before == after
  if not save(Step { cup: after, arrival: how }, if is_already_open { :edited } else { how }) {
    return false
  }

  if is_already_open {
    toasts.show("That's already open.")
    return false
  }

  if before != after {
    @history.record(Step { cup: before, arrival: @arrival })
    @arrival = how
  }

  true
}

// One that came off the shelf goes back on, or a reload would lose it along with Redo.
pub fn undo_change() {
  var step = Step { cup: @current, arrival: @arrival }
  if not @history.undo(edit step) { return }
  if save(step, if @arrival == :unshelved { :unshelved } else { :edited }) {
    @arrival = step.arrival
  }
}

pub fn redo_change() {
  var step = Step { cup: @current, arrival: @arrival }
  if not @history.redo(edit step) { return }
  if save(step, step.arrival) { @arrival = step.arrival }
}

// The steps that led here say nothing of what another tab has saved.
fn forget_steps() {
  @history.clear()
  @arrival = :edited
}

// A tab that was frozen may have missed what another saved. Then it only catches up, since the
// change was made to a tournament that's no longer there.
fn save(next: Step, how: Arrival) -> Bool {
  shown = Step { cup: @current, arrival: @arrival }
  is_up_to_date = @saved.change(newest => {
    is_same = newest == shown.cup
    if is_same { newest = copy next.cup }
    is_same
  })

  if not is_up_to_date {
    toasts.show("This was changed in another tab. Have a look, and try again.", kind: :warning)
    return false
  }

  match how {
    :edited => if @shelved.has_failed and not @saved.has_failed {
      @shelved.change(_ => {})
    }
    :opened | :from_format => @shelved.change(it => it.put(shown.work()))
    :unshelved => {
      @shelved.change(it => it.put(shown.work(), taken: next.work()))

      // A browser that's nearly full may only have room for it now that it's off the shelf.
      if @saved.has_failed { @saved.set(next.cup) }
    }
  }

  true
}
