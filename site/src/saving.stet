// Keeps the tournament and the shelf of replaced ones in the browser, where a save can fail and
// other tabs save too. Each save writes over whatever is there, so call `catch_up` first.
import json
import storage
import widgets/toasts
import ./history { Step }
import ./rules/example
import ./rules/shelf { Shelf }
import ./rules/tournament { Tournament, from_text }

// What goes on the shelf, and what comes off it.
type Trade { put: Tournament?, taken: Tournament? = none }

const tournament_key = "tournament"
const shelf_key = "replaced tournaments"

// A slot whose save has failed keeps its own value, and no longer follows other tabs. So these are
// the saved text that the tournament couldn't replace, and the trades that the saved shelf lacks.
var text_at_failure: Text? = none
var unsaved_trades: List<Trade> = []

live saved = storage.slot(
  tournament_key,
  example.limfjord_cup(),
  from_text: from_text,
  on.outside_change: forget_steps(),
)

live shelved = storage.slot(shelf_key, Shelf(), shows_notice: false)

pub live current = @saved.value
pub live replaced = @shelved.value.cups
pub live is_unreadable = @saved.is_unreadable
pub live is_shelf_unsaved = @shelved.has_failed

// Whatever the page has come to show, by an edit, an undo or a file, a reload would read it back.
tested claim from_text(json.encode(@current)) == @current

pub fn shown() -> Step { Step { cup: @current, arrival: history.arrival } }

// The last saved text that couldn't be read. The slot sets it aside when it saves over it.
pub fn unread_text() -> Text? {
  Storage.get(:local, if @is_unreadable { tournament_key } else { "{tournament_key}.unread" })
}

// Puts nothing more on the shelf, but saves what it couldn't before, if there now seems to be room.
pub fn save(cup: Tournament) {
  store(cup)
  if not @saved.has_failed { save_trades() }
}

// Saves a tournament in place of other work, which goes on the shelf.
pub fn save_opened(cup: Tournament, replaced_work: Tournament?) {
  store(cup)
  shelve(Trade { put: replaced_work })
}

// The same, but the one that's saved also comes off the shelf. An untouched format takes nothing
// off, even if it's just like some work there.
pub fn save_from_shelf(next: Step, replaced_work: Tournament?) {
  store(next.cup)
  shelve(Trade { put: replaced_work, taken: next.work() })

  // A browser that's nearly full may only have room for it now that it's off the shelf.
  if @saved.has_failed { store(next.cup) }
}

fn store(cup: Tournament) {
  @saved.set(cup)
  if @saved.has_failed { @text_at_failure = Storage.get(:local, tournament_key) }
}

fn shelve(trade: Trade) {
  if trade.put is not none or trade.taken is not none { @unsaved_trades.push(trade) }
  save_trades()
}

// They're made on the shelf as it's saved now, so that what other tabs have put there stays.
fn save_trades() {
  if @unsaved_trades.is_empty() { return }
  var newest = json.try_decode<Shelf>(Storage.get(:local, shelf_key) else "") else Shelf()
  for trade in @unsaved_trades {
    if trade.taken is some(cup) { newest.take_off(cup) }
    if trade.put is some(cup) { newest.put(cup) }
  }

  @shelved.set(newest)
  if not @shelved.has_failed { @unsaved_trades = [] }
}

// Whether this tab had missed a change that another saved.
pub type Freshness = was_up_to_date | was_behind

// A tab that was frozen, or that couldn't save, may have missed what another saved. Then this shows
// that and says so. Any change that was wanted is to a tournament that's no longer there.
pub fn catch_up() -> Freshness {
  if @saved.has_failed { return catch_up_after_failure() }
  mine = copy @current
  @saved.read_again()
  if @current == mine { return :was_up_to_date }
  tell_of_other_tab(has_listed_work: false)
  :was_behind
}

fn catch_up_after_failure() -> Freshness {
  text = Storage.get(:local, tournament_key)
  if text == @text_at_failure { return :was_up_to_date }

  // If it's gone or can't be read, there's nothing to show, and the next save sets it aside.
  theirs = from_text(text else "") else return :was_up_to_date
  unsaved_work = shown().work()
  forget_steps()
  save_opened(theirs, unsaved_work)
  tell_of_other_tab(has_listed_work: unsaved_work is not none)
  :was_behind
}

fn tell_of_other_tab(has_listed_work: Bool) {
  advice = if has_listed_work {
    "What you couldn't save is listed in New or open."
  } else {
    "Have a look, and try again."
  }

  toasts.show("This was changed in another tab. {advice}", kind: :warning)
}

// The steps that led here say nothing of what another tab has saved. What was taken off the shelf
// is no longer shown, and that tab may have put it back.
fn forget_steps() {
  history.forget()
  for edit trade in @unsaved_trades { trade.taken = none }
}
