// A plan keeps times in order along each wire, but that says nothing across a stage that has no
// time yet. This checks the order along whole paths.
import ./hall { Minute }
import ./plan { Plan, Source, StageId }
import ./rest { first_start, last_start }

// However many stages lie between, a team's games start later than all those of a stage that it
// could have come from.
pub spec fn times_run_forward(plan: Plan) -> Bool {
  every first, _ in plan.stages {
    every last, _ in plan.stages { not runs_backward(plan, first, last) }
  }
}

// A team from `first` could fill a seat in `last` that has a game no later than one in `first`.
spec fn runs_backward(plan: Plan, first: StageId, last: StageId) -> Bool {
  plan.stages.has(first) and any from, to in plan.wires {
    from is :place(via, _)
      and to is :seat(id, seat)
      and id == last
      and could_reach(plan, first, via)
      and any _, played in plan.stages[first].bookings {
        any game, next in plan.stages[id].bookings {
          (game.home == seat or game.away == seat) and next.start <= played.start
        }
      }
  }
}

// A team in `first` is in `last` already, or could be wired on until it gets there.
spec fn could_reach(plan: Plan, first: StageId, last: StageId) -> Bool {
  decreases plan.stages.get(last)?.round else 0

  first == last or any from, to in plan.wires {
    from is :place(via, _) and to is :seat(id, _) and id == last and could_reach(plan, first, via)
  }
}

// For each stage, the latest start on the way to it, and whose that is.
type Latest = Map<StageId, (Minute, StageId)>

// Finds a stage that's no later than one further back on its way, and returns both.
pub fn backward_pair(plan: Plan) -> (StageId, StageId)? {
  claim (result is none) == times_run_forward(plan)
  claim if result is some((first, last)) { runs_backward(plan, first, last) }

  var latest = Latest()
  order = plan.in_order()
  for at, id in order {
    // The first makes a pair that's found a real one, and the second means that none is missed.
    invariant are_on_the_way(plan, latest)
    invariant every done in 0..at { is_passed_on(plan, latest, order[done]) }

    if pass_on(plan, edit latest, id) is some(pair) { return pair }
  }

  proof all_passed_on(plan, latest)
  none
}

// Passes the latest start that's known at this stage on to the stages that it feeds.
fn pass_on(plan: Plan, edit latest: Latest, id: StageId) -> (StageId, StageId)? {
  proved require plan.stages.has(id) and are_on_the_way(plan, latest)
  claim are_on_the_way(plan, latest)
  claim if result is some((first, last)) {
    runs_backward(plan, first, last)
  } else {
    is_passed_on(plan, latest, id)
  }

  claim every other, stage in plan.stages {
    if other != id
        and stage.round <= plan.stages[id].round
        and is_passed_on(plan, old latest, other) {
      is_passed_on(plan, latest, other)
    }
  }

  if last_start(plan.stages[id]) is some(start) { keep_later(edit latest, id, (start, id)) }
  (start, owner) = try latest.get(id)
  places = plan.places(id)
  for at, place in places {
    invariant are_on_the_way(plan, latest) and latest_at(latest, id) == start
    invariant every done in 0..at { wire_passes_on(plan, latest, places[done], start) }
    invariant every other, stage in plan.stages {
      latest_at(old latest, other) <= latest_at(latest, other)
        and if other != id and stage.round <= plan.stages[id].round {
          latest_at(old latest, other) == latest_at(latest, other)
        }
    }

    some(:seat(next, seat)) = plan.wires.get(place) else continue
    if first_start(plan.stages[next], seat) is some(first) and first <= start {
      return (owner, next)
    }

    prove could_reach(plan, owner, next)
    keep_later(edit latest, next, (start, owner))
  }

  none
}

fn keep_later(edit latest: Latest, id: StageId, found: (Minute, StageId)) {
  if latest.get(id) is some(known) and known >= found { return }
  latest[id] = found
}

// Each start is that of a real game, in a stage from which a team could get here.
spec fn are_on_the_way(plan: Plan, latest: Latest) -> Bool {
  every id, known in latest {
    plan.stages.has(known.1)
      and could_reach(plan, known.1, id)
      and any _, booking in plan.stages[known.1].bookings { booking.start == known.0 }
  }
}

// The stage's own games are counted, and each of its wires passes its latest start on.
spec fn is_passed_on(plan: Plan, latest: Latest, id: StageId) -> Bool {
  (every _, booking in plan.stages[id].bookings { booking.start <= latest_at(latest, id) })
    and every from, _ in plan.wires {
      if from is :place(of, _) and of == id {
        wire_passes_on(plan, latest, from, latest_at(latest, id))
      }
    }
}

// The next stage counts this start, and the games of the seat that's filled there are later.
spec fn wire_passes_on(plan: Plan, latest: Latest, from: Source, start: Int) -> Bool {
  some(:seat(next, seat)) = plan.wires.get(from) else return true
  start <= latest_at(latest, next) and every game, booking in plan.stages[next].bookings {
    if game.has(seat) { start < booking.start }
  }
}

spec fn latest_at(latest: Latest, id: StageId) -> Int {
  if latest.get(id) is some(known) { known.0 } else { -1 }
}

proof fn all_passed_on(plan: Plan, latest: Latest) {
  require every id, _ in plan.stages { is_passed_on(plan, latest, id) }
  claim times_run_forward(plan)

  prove every first, _ in plan.stages {
    every from, _ in plan.wires {
      if from is :place(via, _) and could_reach(plan, first, via) {
        wire_passes_on(plan, latest, from, latest_at(latest, first))
      }
    }
  } by {
    if from is :place(via, _) { grows_along_paths(plan, latest, first, via) }
  }
}

proof fn grows_along_paths(plan: Plan, latest: Latest, first: StageId, last: StageId) {
  require every id, _ in plan.stages { is_passed_on(plan, latest, id) }
  claim if could_reach(plan, first, last) { latest_at(latest, first) <= latest_at(latest, last) }
  decreases plan.stages.get(last)?.round else 0

  prove every from, to in plan.wires {
    if from is :place(via, _)
        and to is :seat(id, _)
        and id == last
        and could_reach(plan, first, via) {
      latest_at(latest, first) <= latest_at(latest, via)
    }
  } by {
    if from is :place(via, _) { grows_along_paths(plan, latest, first, via) }
  }
}
