// What Undo and Redo can bring back, and how each of those tournaments came to be shown.
import extra/undo
import ./rules/tournament { Tournament }

// How a tournament came to be shown. Where the page can't tell, it counts as edited.
pub type Arrival = edited | opened | from_format | from_shelf

pub data Step { cup: Tournament, arrival: Arrival }

// A format that hasn't been changed is nobody's work, and has no place on the shelf.
pub fn Step.work(self) -> Tournament? {
  if @arrival == :from_format { none } else { @cup }
}

var steps = undo.History<Step>.new(max_steps: 200)

// How the tournament that's shown now arrived.
pub var arrival = Arrival.edited

pub live can_undo = @steps.can_undo()
pub live can_redo = @steps.can_redo()

pub fn record(take before: Step, next_arrival: Arrival) {
  @steps.record(before)
  @arrival = next_arrival
}

// These two return the step to show in place of this one, if there is one.
pub fn go_back(shown: Step) -> Step? {
  var step = shown
  if not @steps.undo(edit step) { return none }
  @arrival = step.arrival
  step
}

pub fn go_forward(shown: Step) -> Step? {
  var step = shown
  if not @steps.redo(edit step) { return none }
  @arrival = step.arrival
  step
}

pub fn forget() {
  @steps.clear()
  @arrival = :edited
}
