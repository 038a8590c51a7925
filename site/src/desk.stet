// The tournament that's being worked on, and the shelf of those that were replaced. They're saved
// in the browser, and only changed through here.
import json
import storage
import extra/undo
import widgets/toasts
import ./rules/edits { Edit }
import ./rules/example
import ./rules/findings
import ./rules/outlook
import ./rules/plan { Refusal, StageId, Target, TeamId }
import ./rules/shelf { Shelf }
import ./rules/tournament { Limit, Tournament, from_text }
import ./rules/trial { run }
import ./words

// How a tournament came to be on the desk, which decides what happens to it and to the one before
// it. Where the page can't tell, it counts as edited.
type Arrival = edited | opened | from_format | unshelved
type Step { cup: Tournament, arrival: Arrival }

// A format that hasn't been changed is nobody's work, and has no place on the shelf.
fn Step.work(self) -> Tournament? {
  if @arrival == :from_format { none } else { @cup }
}

// What goes on the shelf, and what comes off it.
type Trade { put: Tournament?, taken: Tournament? = none }

const tournament_key = "tournament"
const shelf_key = "replaced tournaments"

var history = undo.History<Step>.new(max_steps: 200)
var arrival = Arrival.edited

// A slot whose save has failed keeps its own value, and no longer follows other tabs. So these are
// the saved text that the tournament couldn't replace, and the trades that the saved shelf lacks.
var text_at_failure: Text? = none
var unsaved_trades: List<Trade> = []

live saved = storage.slot(
  tournament_key,
  example.limfjord_cup(),
  from_text: from_text,
  on.outside_change: forget_steps(),
)

live shelved = storage.slot(shelf_key, Shelf(), shows_notice: false)

pub live replaced = @shelved.value.cups
pub live current = @saved.value
pub live plan = @current.plan
pub live settings = @current.settings
pub live feeders = @plan.feeders()
pub live outlooks = outlook.outlooks(@plan)
pub live report = findings.report(@plan, @settings)
pub live late_rematches = findings.rematches_where(@plan, is_early: false)
pub live trial = run(@plan)
pub live is_save_unreadable = @saved.is_unreadable
pub live is_shelf_unsaved = @shelved.has_failed
pub live is_untouched_format = @arrival == :from_format
pub live can_undo = @history.can_undo()
pub live can_redo = @history.can_redo()

// Whatever the page has come to show, by an edit, an undo or a file, a reload would read it back.
tested claim from_text(json.encode(@current)) == @current

// The last saved text that couldn't be read. The slot sets it aside when it saves over it.
pub fn unread_text() -> Text? {
  Storage.get(:local, if @is_save_unreadable { tournament_key } else { "{tournament_key}.unread" })
}

// The team that the trial results have brought to a seat or a rank.
pub fn team_at(target: Target) -> TeamId? {
  match target {
    :seat(_, _) => @trial.riders.get(try @feeders.get(target))
    :rank(rank) => @trial.table.get(rank)
  }
}

// A seat goes by its team, once that's known.
pub fn slot_name(id: StageId, seat: Int) -> Text {
  if team_at(:seat(id, seat)) is some(team) {
    @plan.teams[team]
  } else {
    words.slot(@plan, @feeders, id, seat)
  }
}

// A stage's scores only count, and only show, once all of its teams are known.
pub fn has_all_teams(id: StageId) -> Bool { @plan.seats(id).all(seat => team_at(seat) is not none) }

// Makes the change as one step that can be undone, or says why not and returns false. Work
// that's replaced goes on the shelf.
pub fn change(wanted: Edit, is_from_shelf: Bool = false) -> ignorable Bool {
  if catch_up() { return false }
  before = copy @current
  after = edits.apply(before, wanted) catch problem {
    message: Text = match problem {
      Refusal(refusal) => words.refusal(@plan, refusal)
      Limit(limit) => limit.message
    }

    toasts.show(message, kind: :error, duration: 8s)
    return false
  }

  how: Arrival = match wanted {
    :use_format(_) => :from_format
    :replace(_) => if is_from_shelf { :unshelved } else { :opened }
    else => :edited
  }

  if how != :edited and before == after {
    toasts.show("That's already open.")
    return false
  }

  save(Step { cup: after, arrival: how }, how)
  if before != after {
    @history.record(Step { cup: before, arrival: @arrival })
    @arrival = how
  }

  true
}

// One that came off the shelf goes back on, or a reload would lose it along with Redo.
pub fn undo_change() {
  var step = shown()
  if catch_up() or not @history.undo(edit step) { return }
  save(step, if @arrival == :unshelved { :unshelved } else { :edited })
  @arrival = step.arrival
}

pub fn redo_change() {
  var step = shown()
  if catch_up() or not @history.redo(edit step) { return }
  save(step, step.arrival)
  @arrival = step.arrival
}

fn shown() -> Step { Step { cup: @current, arrival: @arrival } }

// A tab that was frozen, or that couldn't save, may have missed what another saved. Then this shows
// that, says so and returns true, since a change would be to a tournament that's no longer there.
fn catch_up() -> Bool {
  mine = shown()
  var advice = "Have a look, and try again."
  if @saved.has_failed {
    text = Storage.get(:local, tournament_key)
    if text == @text_at_failure { return false }

    // If it's gone or can't be read, there's nothing to show, and the next save sets it aside.
    store(from_text(text else "") else return false)
    forget_steps()
    shelve(Trade { put: mine.work() })
    if mine.work() is not none { advice = "What you couldn't save is listed in New or open." }
  } else {
    @saved.read_again()
    if @current == mine.cup { return false }
  }

  toasts.show("This was changed in another tab. {advice}", kind: :warning)
  true
}

// The steps that led here say nothing of what another tab has saved. What was taken off the shelf
// has left the desk too, and that tab may have put it back.
fn forget_steps() {
  @history.clear()
  @arrival = :edited
  for edit trade in @unsaved_trades { trade.taken = none }
}

// This saves over whatever is there, so catch up first. `how` says what the shelf gains and loses,
// which for an Undo isn't how `next` first arrived.
fn save(next: Step, how: Arrival) {
  replaced_work = shown().work()
  store(next.cup)
  match how {
    :edited => if not @saved.has_failed { save_trades() }
    :opened | :from_format => shelve(Trade { put: replaced_work })
    :unshelved => {
      shelve(Trade { put: replaced_work, taken: next.work() })

      // A browser that's nearly full may only have room for it now that it's off the shelf.
      if @saved.has_failed { store(next.cup) }
    }
  }
}

fn store(cup: Tournament) {
  @saved.set(cup)
  if @saved.has_failed { @text_at_failure = Storage.get(:local, tournament_key) }
}

fn shelve(trade: Trade) {
  if trade.put is not none or trade.taken is not none { @unsaved_trades.push(trade) }
  save_trades()
}

// They're made on the shelf as it's saved now, so that what other tabs have put there stays.
fn save_trades() {
  if @unsaved_trades.is_empty() { return }
  var newest = json.try_decode<Shelf>(Storage.get(:local, shelf_key) else "") else Shelf()
  for trade in @unsaved_trades {
    if trade.taken is some(cup) { newest.take_off(cup) }
    if trade.put is some(cup) { newest.put(cup) }
  }

  @shelved.set(newest)
  if not @shelved.has_failed { @unsaved_trades = [] }
}
