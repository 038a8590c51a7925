// A leftover is a time, a court or a score that a game still has once it has become carried.
import ./carrying { Carryover, Origin, is_carried, is_origin }
import ./plan { Plan, Source, StageId, Stages }
import ./stage { Pairing, Stage }

// No carried game has a time, a court or a score of its own.
pub spec fn carried_games_are_bare(plan: Plan) -> Bool {
  every id, stage in plan.stages {
    every game: Pairing {
      if is_carried(plan, id, game.home, game.away) {
        not stage.bookings.has(game) and not stage.scores.has(game)
      }
    }
  }
}

pub fn has_leftovers(plan: Plan) -> Bool {
  claim result != carried_games_are_bare(plan)

  for id, stage in plan.stages {
    if not stage.carries { continue }
    carried = Carryover(plan, id)
    if stage.bookings.any((game, _) => carried.has(game.home, game.away)) { return true }
    if stage.scores.any((game, _) => carried.has(game.home, game.away)) { return true }
  }

  false
}

// Takes the time, the court and the score from each game that has become carried.
pub fn clear_leftovers(edit plan: Plan) {
  claim succeeds and every from: Source { plan.wires.get(from) == (old plan).wires.get(from) }
  claim clears_just_carried(old plan, plan)
  claim if carried_games_are_bare(old plan) { identical(plan, old plan) }

  if not has_leftovers(plan) { return }
  var stages = Stages()
  for id, _ in plan.stages {
    invariant every it: StageId {
      stages.has(it) == (plan.stages.has(it) and not _rest.has(it))
    }

    invariant every it, stage in stages {
      is_cleared(plan, it, plan.stages[it], stage) and has_same_shape(plan.stages[it], stage)
    }

    stages[id] = cleared(plan, id)
  }

  spec before = plan
  prove every id, stage in stages {
    every game, booking in stage.bookings { plan.stages[id].bookings.get(game) == booking }
  }

  plan.set_stages(stages)
  proof carry_alike(before, plan)
}

proof fn carry_alike(before: Plan, after: Plan) {
  require every from: Source { after.wires.get(from) == before.wires.get(from) }
  require every id, was in before.stages {
    after.stages.get(id) is some(now)
      and has_same_shape(was, now)
      and is_cleared(before, id, was, now)
  }

  claim clears_just_carried(before, after)

  prove every id: StageId, home: Int, away: Int, origin: Origin {
    is_origin(after, id, home, away, origin) == is_origin(before, id, home, away, origin)
  }

  prove every id: StageId, home: Int, away: Int {
    is_carried(after, id, home, away) == is_carried(before, id, home, away)
  }
}

fn cleared(plan: Plan, id: StageId) -> Stage {
  claim is_cleared(plan, id, plan.stages[id], result) and has_same_shape(plan.stages[id], result)

  carried = Carryover(plan, id)
  var stage = plan.stages[id]
  stage.clear_where(game => carried.has(game.home, game.away))
  stage
}

spec fn has_same_shape(was: Stage, now: Stage) -> Bool {
  now.size == was.size and now.round == was.round and now.carries == was.carries
}

// A game that's carried afterward has no time, court or score, and any other has those that it had.
pub spec fn clears_just_carried(before: Plan, after: Plan) -> Bool {
  every id, was in before.stages {
    after.stages.get(id) is some(now) and is_cleared(after, id, was, now)
  }
}

spec fn is_cleared(plan: Plan, id: StageId, was: Stage, now: Stage) -> Bool {
  every game: Pairing {
    if is_carried(plan, id, game.home, game.away) {
      not now.bookings.has(game) and not now.scores.has(game)
    } else {
      now.bookings.get(game) == was.bookings.get(game)
        and now.scores.get(game) == was.scores.get(game)
    }
  }
}
