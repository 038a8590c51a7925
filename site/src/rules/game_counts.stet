// Counts the games that are played, which leaves out those that are carried.
import ./carrying { Carryover, is_carried }
import ./plan { Plan, StageId }

pub fn total_to_play(plan: Plan) -> Int {
  plan.stages.keys().sum(id => {
    // A stage that doesn't carry plays all its pairings, so it's quicker not to list them.
    if plan.stages[id].carries {
      carrying.games_to_play(plan, id).size
    } else {
      plan.stages[id].pairing_count()
    }
  })
}

// A seat plays each of the others once, even an empty one, unless that game is carried.
pub spec fn games_in_seat(plan: Plan, id: StageId, seat: Int) -> Int {
  opaque

  stage = plan.stages.get(id) else return 0
  stage.size - 1 - range_list(0, stage.size).count(other => is_carried(plan, id, seat, other))
}

pub fn count_games_in_seat(plan: Plan, id: StageId, seat: Int) -> Int {
  claim result == games_in_seat(plan, id, seat)

  (carried, size) = (Carryover(plan, id), plan.stages[id].size)
  var games: Int = size - 1
  for other in 0..size {
    invariant games == size - 1 - range_list(0, other).count(it => is_carried(plan, id, seat, it))

    if carried.has(seat, other) { games -= 1 }
  }

  games
}
