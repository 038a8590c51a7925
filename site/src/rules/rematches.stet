// Finds where two teams from one group could meet again.
//
// It isn't enough that two seats of a stage can each be reached from the group. A wire carries one
// team, so if every way there goes along the same wire, only one of the rivals can come.
import ./plan { Plan, Source, StageId, Target }

// A rematch is early unless its stage settles final places. Even that is early if both teams come
// straight from their group.
pub data Rematch { group: StageId, stage: StageId, is_early: Bool }

// How many of a group's teams can be in a stage at once. With `one`, they'd all have to come by
// that wire.
type Reach = nobody | one(by: Source) | several

pub fn rematches(plan: Plan) -> List<Rematch> {
  claim every found in result { is_described(plan, found) }

  // None is missed.
  claim every group, rivals in plan.stages {
    every stage, _ in plan.stages {
      if rivals.size > 2 and could_meet(plan, group, stage) {
        result.any(found => found.group == group and found.stage == stage)
      }
    }
  }

  var found = List<Rematch>()
  groups = plan.in_order().filter(id => not plan.stages[id].is_match())
  for at, group in groups {
    invariant every it in found { is_described(plan, it) }
    invariant every done in 0..at {
      every stage, _ in plan.stages {
        if could_meet(plan, groups[done], stage) {
          found.any(it => it.group == groups[done] and it.stage == stage)
        }
      }
    }

    found.extend(meeting_places(plan, group).map(stage => {
      Rematch { group, stage, is_early: is_early(plan, group, stage) }
    }))
  }

  found
}

spec fn is_described(plan: Plan, found: Rematch) -> Bool {
  plan.stages.has(found.stage) and found.is_early == would_be_early(plan, found.group, found.stage)
}

// A wire goes on from the stage to another, or two wires come to it straight from the group.
pub spec fn would_be_early(plan: Plan, group: StageId, stage: StageId) -> Bool {
  (any from, to in plan.wires { from is :place(of, _) and of == stage and to is :seat(_, _) })
    or any a, _ in plan.wires {
      any b, _ in plan.wires {
        a != b and joins(plan, a, group, stage) and joins(plan, b, group, stage)
      }
    }
}

pub spec fn joins(plan: Plan, wire: Source, group: StageId, stage: StageId) -> Bool {
  wire is :place(of, _)
    and of == group
    and plan.wires.get(wire) is some(:seat(id, _))
    and id == stage
}

fn is_early(plan: Plan, group: StageId, stage: StageId) -> Bool {
  claim result == would_be_early(plan, group, stage)

  plays_on = plan.places(stage).any(place => leads_to(plan, place) is not none)
  plays_on or plan.places(group).count(place => leads_to(plan, place) == stage) >= 2
}

fn leads_to(plan: Plan, from: Source) -> StageId? {
  if plan.wires.get(from) is some(:seat(id, _)) { id } else { none }
}

// The later stages in which two teams from this group could meet.
fn meeting_places(plan: Plan, group: StageId) -> List<StageId> {
  claim every stage in result { plan.stages.has(stage) }
  claim every stage, _ in plan.stages {
    if could_meet(plan, group, stage) { result.has(stage) }
  }

  feeders = plan.feeders()
  order = plan.in_order()
  var known = Map<StageId, Reach>()
  for at, stage in order {
    invariant every id, reach in known { describes(plan, group, id, reach) }
    invariant every done in 0..at { known.has(order[done]) }

    known[stage] = reach_of(plan, feeders, group, known, stage)
  }

  prove every stage, reach in known { reach == :several or not could_meet(plan, group, stage) }
  order.filter(stage => known[stage] == :several)
}

fn reach_of(
  plan: Plan,
  feeders: Map<Target, Source>,
  group: StageId,
  known: Map<StageId, Reach>,
  stage: StageId,
) -> Reach {
  proved require every from, to in plan.wires { feeders.get(to) == from }
  proved require every id, reach in known { describes(plan, group, id, reach) }
  claim describes(plan, group, stage, result)

  var reach = Reach.nobody
  for seat in 0..plan.stages[stage].size {
    invariant every trail: List<Source> {
      if arrives(plan, group, trail, stage)
          and plan.wires.get(trail[trail.size - 1]) is some(:seat(_, index))
          and index < seat {
        allows(reach, trail)
      }
    }

    from = feeders.get(:seat(stage, seat)) else continue
    wire = bottleneck(plan, group, known, from) else continue
    reach = if reach == :nobody or reach == :one(wire) { :one(wire) } else { :several }
  }

  reach
}

// The first wire that a team from the group can't avoid on its way to `from`, which may be `from`
// itself. It's none if no such team gets there.
fn bottleneck(plan: Plan, group: StageId, known: Map<StageId, Reach>, from: Source) -> Source? {
  proved require every id, reach in known { describes(plan, group, id, reach) }
  claim every trail: List<Source> {
    if is_trail(plan, group, trail) and trail[trail.size - 1] == from {
      result is some(wire) and trail.has(wire)
    }
  }

  :place(stage, _) = from else return none
  if stage == group { return from }
  match known[stage] {
    :nobody => none
    :one(wire) => wire
    :several => from
  }
}

// Two teams from the group can both get to the stage, without ever needing the same wire.
pub spec fn could_meet(plan: Plan, group: StageId, stage: StageId) -> Bool {
  any a: List<Source>, b: List<Source> {
    arrives(plan, group, a, stage)
      and arrives(plan, group, b, stage)
      and every wire in a { not b.has(wire) }
  }
}

spec fn describes(plan: Plan, group: StageId, stage: StageId, reach: Reach) -> Bool {
  every trail: List<Source> {
    if arrives(plan, group, trail, stage) { allows(reach, trail) }
  }
}

spec fn allows(reach: Reach, trail: [Source]) -> Bool {
  match reach {
    :nobody => false
    :one(wire) => trail.has(wire)
    :several => true
  }
}

spec fn arrives(plan: Plan, group: StageId, trail: [Source], stage: StageId) -> Bool {
  is_trail(plan, group, trail)
    and plan.wires.get(trail[trail.size - 1]) is some(:seat(id, _))
    and id == stage
}

// A trail is the places that one team takes, starting with its place in the group.
spec fn is_trail(plan: Plan, group: StageId, trail: [Source]) -> Bool {
  claim if result { trail.size > 0 }

  some(:place(stage, _)) = trail.last() else return false
  if trail.size == 1 { return stage == group }
  earlier = trail[..trail.size - 1]
  plan.wires.get(earlier[earlier.size - 1]) is some(:seat(id, _))
    and id == stage
    and is_trail(plan, group, earlier)
}
