// A leftover is a time, a court or a score that a game still has once it has become carried.
import ./carrying { Carryover, Origin, is_carried, is_origin }
import ./plan { Plan, Source, StageId, Stages }
import ./stage { Pairing, Stage }

part leftovers_claims

// No carried game has a time, a court or a score of its own.
pub spec fn carried_games_are_bare(plan: Plan) -> Bool {
  every id, stage in plan.stages {
    every game: Pairing {
      if is_carried(plan, id, game.home, game.away) {
        not stage.bookings.has(game) and not stage.scores.has(game)
      }
    }
  }
}

// A game that's carried afterward has no time, court or score, and any other has those that it had.
pub spec fn clears_just_carried(before: Plan, after: Plan) -> Bool {
  every id, was in before.stages {
    after.stages.get(id) is some(now) and is_cleared(after, id, was, now)
  }
}

spec fn is_cleared(plan: Plan, id: StageId, was: Stage, now: Stage) -> Bool {
  every game: Pairing {
    if is_carried(plan, id, game.home, game.away) {
      not now.bookings.has(game) and not now.scores.has(game)
    } else {
      now.bookings.get(game) == was.bookings.get(game)
        and now.scores.get(game) == was.scores.get(game)
    }
  }
}

pub fn has_leftovers(plan: Plan) -> Bool {
  claim result != carried_games_are_bare(plan)

  for id, stage in plan.stages {
    if not stage.carries { continue }
    carried = Carryover(plan, id)
    if stage.bookings.any((game, _) => carried.has(game.home, game.away)) { return true }
    if stage.scores.any((game, _) => carried.has(game.home, game.away)) { return true }
  }

  false
}

// Takes the time, the court and the score from each game that has become carried.
pub fn clear_leftovers(edit plan: Plan) {
  claim succeeds and every from: Source { plan.wires.get(from) == (old plan).wires.get(from) }
  claim clears_just_carried(old plan, plan) by {
    if succeeds { carry_alike(old plan, plan) }
  }

  claim if carried_games_are_bare(old plan) { identical(plan, old plan) }

  if not has_leftovers(plan) { return }
  plan.set_stages(all_cleared(plan))
}

fn all_cleared(plan: Plan) -> Stages {
  claim every id: StageId { result.has(id) == plan.stages.has(id) }
  claim are_cleared(plan, result) and has_no_new_time(plan, result)

  var stages = Stages()
  for id, _ in plan.stages {
    invariant are_cleared(plan, stages)
    invariant every it: StageId {
      stages.has(it) == (plan.stages.has(it) and not _rest.has(it))
    }

    stages[id] = cleared(plan, id)
  }

  stages
}

fn cleared(plan: Plan, id: StageId) -> Stage {
  claim is_cleared(plan, id, plan.stages[id], result) and has_same_shape(plan.stages[id], result)

  carried = Carryover(plan, id)
  var stage = plan.stages[id]
  stage.clear_where(game => carried.has(game.home, game.away))
  stage
}
