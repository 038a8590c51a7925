// What the proof of `clear_leftovers` needs.
part of leftovers

spec fn has_same_shape(was: Stage, now: Stage) -> Bool {
  now.size == was.size and now.round == was.round and now.carries == was.carries
}

spec fn are_cleared(plan: Plan, stages: Stages) -> Bool {
  every id, now in stages {
    is_cleared(plan, id, plan.stages[id], now) and has_same_shape(plan.stages[id], now)
  }
}

// This is why clearing can't turn a wire backward, and so is never refused.
spec fn has_no_new_time(plan: Plan, stages: Stages) -> Bool {
  every id, now in stages {
    every game, booking in now.bookings { plan.stages[id].bookings.get(game) == booking }
  }
}

// Clearing changes no wire and no shape, so the same games are carried before and after it.
proof fn carry_alike(before: Plan, after: Plan) {
  require every from: Source { after.wires.get(from) == before.wires.get(from) }
  require every id, was in before.stages {
    after.stages.get(id) is some(now)
      and has_same_shape(was, now)
      and is_cleared(before, id, was, now)
  }

  claim clears_just_carried(before, after)

  prove every id: StageId, home: Int, away: Int, origin: Origin {
    is_origin(after, id, home, away, origin) == is_origin(before, id, home, away, origin)
  }

  prove every id: StageId, home: Int, away: Int {
    is_carried(after, id, home, away) == is_carried(before, id, home, away)
  }
}
