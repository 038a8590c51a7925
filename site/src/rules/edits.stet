// Every way to change a tournament. A change either happens in full or is refused.
import ./plan { Plan, Refusal, Source, Target }
import ./rest
import ./tournament { Tournament }

pub type Edit = wire(Source, Target) | cut(Source)

pub fn apply(before: Tournament, change: Edit) -> Tournament {
  claim if succeeds { rest.backward_pair(result.plan) is none }

  var after = before
  make(edit after, change)
  if rest.backward_pair(after.plan) is some((from, to)) { fail Refusal.wrong_time(from, to) }
  after
}

fn make(edit cup: Tournament, change: Edit) {
  match change {
    :wire(from, to) => wire(edit cup.plan, from, to)
    :cut(from) => cup.plan.cut(from)
  }
}

// If something else leads to `to`, the two trade ends. Where that would run backward, the other is
// left loose.
fn wire(edit plan: Plan, from: Source, to: Target) {
  (displaced, vacated) = (plan.feeders().get(to), plan.wires.get(from))
  plan.connect(from, to)
  if displaced is some(other) and other != from and vacated is some(end) {
    var traded = plan
    traded.connect(other, end) catch _ { return }
    if rest.backward_pair(traded) is none { plan = traded }
  }
}
