// The tournament that's being worked on, which is only changed through here.
import widgets/toasts
import ./history { Arrival, Step }
import ./rules/edits { Edit }
import ./rules/findings
import ./rules/outlook
import ./rules/plan { Refusal, StageId, Target, TeamId }
import ./rules/tournament { Limit }
import ./rules/trial { run }
import ./saving
import ./words

pub live current = saving.current
pub live plan = @current.plan
pub live settings = @current.settings
pub live feeders = @plan.feeders()
pub live outlooks = outlook.outlooks(@plan)
pub live report = findings.report(@plan, @settings)
pub live late_rematches = findings.rematches_where(@plan, is_early: false)
pub live trial = run(@plan)

// The team that the trial results have brought to a seat or a rank.
pub fn team_at(target: Target) -> TeamId? {
  match target {
    :seat(_, _) => @trial.riders.get(try @feeders.get(target))
    :rank(rank) => @trial.table.get(rank)
  }
}

// A seat goes by its team, once that's known.
pub fn slot_name(id: StageId, seat: Int) -> Text {
  if team_at(:seat(id, seat)) is some(team) {
    @plan.teams[team]
  } else {
    words.slot(@plan, @feeders, id, seat)
  }
}

// A stage's scores only count, and only show, once all of its teams are known.
pub fn has_all_teams(id: StageId) -> Bool { @plan.seats(id).all(seat => team_at(seat) is not none) }

// Makes the change as one step that can be undone, or says why not and returns false. Work
// that's replaced goes on the shelf.
pub fn change(wanted: Edit, is_from_shelf: Bool = false) -> ignorable Bool {
  if saving.catch_up() == :was_behind { return false }
  before = saving.shown()
  after = edits.apply(before.cup, wanted) catch problem {
    message: Text = match problem {
      Refusal(refusal) => words.refusal(@plan, refusal)
      Limit(limit) => limit.message
    }

    toasts.show(message, kind: :error, duration: 8s)
    return false
  }

  arrival: Arrival = match wanted {
    :use_format(_) => :from_format
    :replace(_) => if is_from_shelf { :from_shelf } else { :opened }
    else => :edited
  }

  if arrival != :edited and before.cup == after {
    toasts.show("That's already open.")
    return false
  }

  save_step(before, Step { cup: after, arrival })
  if before.cup != after { history.record(before, arrival) }
  true
}

pub fn undo_change() {
  if saving.catch_up() == :was_behind { return }
  undone = saving.shown()
  earlier = history.go_back(undone) else return

  // One that came off the shelf goes back on, or a reload would lose it along with Redo.
  if undone.arrival == :from_shelf {
    saving.save_from_shelf(earlier, undone.work())
  } else {
    saving.save(earlier.cup)
  }
}

pub fn redo_change() {
  if saving.catch_up() == :was_behind { return }
  before = saving.shown()
  next = history.go_forward(before) else return
  save_step(before, next)
}

// Saves a step forward, whether it's new or redone.
fn save_step(before: Step, next: Step) {
  match next.arrival {
    :edited => saving.save(next.cup)
    :opened | :from_format => saving.save_opened(next.cup, before.work())
    :from_shelf => saving.save_from_shelf(next, before.work())
  }
}
