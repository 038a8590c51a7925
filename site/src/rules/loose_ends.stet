// Finds what has no wire yet. A plan allows at most one wire at each end, so when nothing is
// loose, everything has exactly one.
import ./plan { Plan, Source, Target }

// Every team, group place, winner and loser.
pub fn sources(plan: Plan) -> List<Source> {
  claim every source: Source { result.has(source) == plan.has_source(source) }

  var found = plan.teams.keys().map(id => Source.team(id))
  order = plan.in_order()
  for at, id in order {
    invariant every source: Source {
      found.has(source)
        == (plan.has_source(source) and if source is :place(of, _) { order[..at].has(of) })
    }

    found.extend(plan.places(id))
  }

  found
}

// Every seat and final rank.
pub fn targets(plan: Plan) -> List<Target> {
  claim every target: Target { result.has(target) == plan.has_target(target) }

  var found = List<Target>()
  order = plan.in_order()
  for at, id in order {
    invariant every target: Target {
      found.has(target)
        == (plan.has_target(target) and target is :seat(of, _) and order[..at].has(of))
    }

    found.extend(plan.seats(id))
  }

  found + plan.ranks()
}

// The teams and places that lead nowhere.
pub fn dangling(plan: Plan) -> List<Source> {
  claim every source: Source {
    result.has(source) == (plan.has_source(source) and not plan.wires.has(source))
  }

  sources(plan).filter(source => not plan.wires.has(source))
}

// The seats and ranks that nothing leads to.
pub fn unfilled(plan: Plan) -> List<Target> {
  claim every target: Target {
    result.has(target) == (plan.has_target(target) and every _, end in plan.wires { end != target })
  }

  feeders = plan.feeders()
  targets(plan).filter(target => not feeders.has(target))
}

// Every team, place, winner and loser has its wire, and so has every seat and rank.
pub spec fn is_wired(plan: Plan) -> Bool {
  (every from: Source { plan.wires.has(from) or not plan.has_source(from) })
    and every to: Target { not is_unfilled(plan, to) }
}

pub spec fn is_unfilled(plan: Plan, to: Target) -> Bool {
  plan.has_target(to) and every _, end in plan.wires { end != to }
}
