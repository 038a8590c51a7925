// Follows wires forward and backward, to show where a team could go.
import ./plan { Plan, Source, StageId }

// These wires, and every wire that a team could go on to from one of them.
pub fn onward(plan: Plan, starts: [Source]) -> Set<Source> {
  var found = Set.of(starts)
  feeders = plan.feeders()
  for id in plan.in_order() {
    is_reached = plan.seats(id).any(seat => feeders.get(seat) is some(from) and found.has(from))
    if is_reached {
      for place in plan.places(id) { found.add(place) }
    }
  }

  found
}

// The wires by which a team could get from one stage to another.
pub fn between(plan: Plan, first: StageId, last: StageId) -> Set<Source> {
  reachable = onward(plan, plan.places(first))
  var found = Set<Source>(), on_the_way = Set.of([last])
  for id in reverse plan.in_order() {
    for place in plan.places(id) {
      some(:seat(next, _)) = plan.wires.get(place) else continue
      if reachable.has(place) and on_the_way.has(next) {
        found.add(place)
        on_the_way.add(id)
      }
    }
  }

  found
}

// The best and the worst final rank that a team could get, if it can get any.
pub fn rank_range(plan: Plan, from: Source) -> (Int, Int)? {
  var ranks = List<Int>()
  for wire in onward(plan, [from]) {
    if plan.wires.get(wire) is some(:rank(rank)) { ranks.push(rank) }
  }

  (try ranks.min(), try ranks.max())
}
