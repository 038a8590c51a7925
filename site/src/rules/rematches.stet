// Finds where two teams from one group could meet again.
//
// It isn't enough that two seats of a stage can each be reached from the group. A wire carries one
// team, so if every way there goes along the same wire, only one of the rivals can come.
import ./carrying { Origin, is_carried }
import ./idle_groups { has_games, last_played }
import ./plan { Plan, Source, StageId, Target }

// A rematch is early if a team plays on after it, or if both teams come straight from their group.
// A carried game is no rematch, and isn't playing on.
pub data Rematch { group: StageId, stage: StageId, is_early: Bool }

// How many of a group's teams can be in a stage at once. With `one`, they'd all have to come by
// that wire.
type Reach = nobody | one(by: Source) | several

pub fn rematches(plan: Plan) -> List<Rematch> {
  claim every found in result { is_described(plan, found) }

  // None is missed.
  claim every group, rivals in plan.stages {
    every stage, _ in plan.stages {
      if rivals.size > 2 and could_meet(plan, group, stage) {
        result.any(found => found.group == group and found.stage == stage)
      }
    }
  }

  var found = List<Rematch>()
  followed = followed_by_games(plan)
  groups = plan.in_order().filter(id => not plan.stages[id].is_match())
  for at, group in groups {
    invariant every it in found { is_described(plan, it) }
    invariant every done in 0..at {
      every stage, _ in plan.stages {
        if could_meet(plan, groups[done], stage) {
          found.any(it => it.group == groups[done] and it.stage == stage)
        }
      }
    }

    found.extend(meeting_places(plan, group).map(stage => {
      Rematch { group, stage, is_early: followed.has(stage) or meet_straight(plan, group, stage) }
    }))
  }

  found
}

spec fn is_described(plan: Plan, found: Rematch) -> Bool {
  plan.stages.has(found.stage) and found.is_early == would_be_early(plan, found.group, found.stage)
}

pub spec fn would_be_early(plan: Plan, group: StageId, stage: StageId) -> Bool {
  (any from, _ in plan.wires { plays_on(plan, from, stage) }) or play_straight(plan, group, stage)
}

// The wire takes a team that last played in this stage to one that has games to play.
spec fn plays_on(plan: Plan, wire: Source, stage: StageId) -> Bool {
  wire is :place(of, _)
    and plan.wires.get(wire) is some(:seat(next, _))
    and has_games(plan, next)
    and last_played(plan, of) == stage
}

// Two wires come straight from the group, to a stage that doesn't carry their result over.
spec fn play_straight(plan: Plan, group: StageId, stage: StageId) -> Bool {
  any a, _ in plan.wires {
    any b, _ in plan.wires {
      a != b
        and joins(plan, a, group, stage)
        and joins(plan, b, group, stage)
        and not plan.stages[stage].carries
    }
  }
}

pub spec fn joins(plan: Plan, wire: Source, group: StageId, stage: StageId) -> Bool {
  wire is :place(of, _)
    and of == group
    and plan.wires.get(wire) is some(:seat(id, _))
    and id == stage
}

// The stages after which some team has more to play.
fn followed_by_games(plan: Plan) -> Set<StageId> {
  claim every stage: StageId {
    result.has(stage) == any from, _ in plan.wires { plays_on(plan, from, stage) }
  }

  var followed = Set<StageId>()
  for from, to in plan.wires {
    invariant every stage: StageId {
      followed.has(stage)
        == any wire, _ in plan.wires { not _rest.has(wire) and plays_on(plan, wire, stage) }
    }

    (:place(of, _), :seat(next, _)) = (from, to) else continue
    if not idle_groups.has_nothing_to_play(plan, next) {
      followed.add(idle_groups.find_last_played(plan, of))
    }
  }

  followed
}

fn meet_straight(plan: Plan, group: StageId, stage: StageId) -> Bool {
  claim result == play_straight(plan, group, stage)

  not plan.stages[stage].carries
    and plan.places(group).count(place => leads_to(plan, place) == stage) >= 2
}

fn leads_to(plan: Plan, from: Source) -> StageId? {
  if plan.wires.get(from) is some(:seat(id, _)) { id } else { none }
}

// The later stages in which two teams from this group could meet.
fn meeting_places(plan: Plan, group: StageId) -> List<StageId> {
  claim every stage in result { plan.stages.has(stage) }
  claim every stage, _ in plan.stages {
    if could_meet(plan, group, stage) { result.has(stage) }
  }

  feeders = plan.feeders()
  order = plan.in_order()
  var known = Map<StageId, Reach>()
  for at, stage in order {
    invariant every id, reach in known { describes(plan, group, id, reach) }
    invariant every done in 0..at { known.has(order[done]) }

    known[stage] = reach_of(plan, feeders, group, known, stage)
  }

  prove every stage, reach in known { reach == :several or not could_meet(plan, group, stage) }
  var found = List<StageId>()
  for at, stage in order {
    invariant every id in found { plan.stages.has(id) }
    invariant every done in 0..at {
      found.has(order[done]) or not could_meet(plan, group, order[done])
    }

    if known[stage] != :several { continue }
    if not plan.stages[stage].carries or can_play(plan, feeders, group, known, stage) {
      found.push(stage)
    }
  }

  found
}

// Whether two rivals can be in a carrying group at once, other than by places of one group.
fn can_play(
  plan: Plan,
  feeders: Map<Target, Source>,
  group: StageId,
  known: Map<StageId, Reach>,
  stage: StageId,
) -> Bool {
  proved require plan.stages.has(stage) and plan.stages[stage].carries
  proved require every from, to in plan.wires { feeders.get(to) == from }
  proved require every id, reach in known { describes(plan, group, id, reach) }
  claim result or not could_meet(plan, group, stage)

  // For each seat that a rival can reach, the wire that it can't avoid and the group that it's
  // from.
  var ways = List<(Source, StageId?)>()
  for seat in 0..plan.stages[stage].size {
    invariant every trail: List<Source> {
      if arrives(plan, group, trail, stage)
          and plan.wires.get(trail[trail.size - 1]) is some(:seat(_, index))
          and index < seat {
        any way in ways {
          trail.has(way.0) and way.1 == carrying.group_of(plan, trail[trail.size - 1])
        }
      }
    }

    from = feeders.get(:seat(stage, seat)) else continue
    wire = bottleneck(plan, group, known, from) else continue
    ways.push((wire, carrying.group_of(plan, from)))
  }

  prove every origin: StageId, a: Source, b: Source {
    if a != b
        and joins(plan, a, origin, stage)
        and joins(plan, b, origin, stage)
        and plan.stages[origin].size > 2 {
      not play_each_other(plan, a, b)
    }
  } by {
    straight_rivals_carry(plan, origin, stage, a, b)
  }

  ways.any(a => ways.any(b => a.0 != b.0 and (a.1 is none or a.1 != b.1)))
}

fn reach_of(
  plan: Plan,
  feeders: Map<Target, Source>,
  group: StageId,
  known: Map<StageId, Reach>,
  stage: StageId,
) -> Reach {
  proved require every from, to in plan.wires { feeders.get(to) == from }
  proved require every id, reach in known { describes(plan, group, id, reach) }
  claim describes(plan, group, stage, result)

  var reach = Reach.nobody
  for seat in 0..plan.stages[stage].size {
    invariant every trail: List<Source> {
      if arrives(plan, group, trail, stage)
          and plan.wires.get(trail[trail.size - 1]) is some(:seat(_, index))
          and index < seat {
        allows(reach, trail)
      }
    }

    from = feeders.get(:seat(stage, seat)) else continue
    wire = bottleneck(plan, group, known, from) else continue
    reach = if reach == :nobody or reach == :one(wire) { :one(wire) } else { :several }
  }

  reach
}

// The first wire that a team from the group can't avoid on its way to `from`, which may be `from`
// itself. It's none if no such team gets there.
fn bottleneck(plan: Plan, group: StageId, known: Map<StageId, Reach>, from: Source) -> Source? {
  proved require every id, reach in known { describes(plan, group, id, reach) }
  claim every trail: List<Source> {
    if is_trail(plan, group, trail) and trail[trail.size - 1] == from {
      result is some(wire) and trail.has(wire)
    }
  }

  :place(stage, _) = from else return none
  if stage == group { return from }
  match known[stage] {
    :nobody => none
    :one(wire) => wire
    :several => from
  }
}

// Two teams from the group can both get to the stage, without ever needing the same wire, and the
// game between them there isn't carried.
pub spec fn could_meet(plan: Plan, group: StageId, stage: StageId) -> Bool {
  any a: List<Source>, b: List<Source> {
    arrives(plan, group, a, stage)
      and arrives(plan, group, b, stage)
      and play_each_other(plan, a[a.size - 1], b[b.size - 1])
      and every wire in a { not b.has(wire) }
  }
}

// The wires lead to seats of one stage, whose game is played.
pub spec fn play_each_other(plan: Plan, a: Source, b: Source) -> Bool {
  plan.wires.get(a) is some(:seat(id, home))
    and plan.wires.get(b) is some(:seat(other, away))
    and id == other
    and not is_carried(plan, id, home, away)
}

pub proof fn straight_rivals_carry(
  plan: Plan,
  group: StageId,
  stage: StageId,
  a: Source,
  b: Source,
) {
  require a != b and joins(plan, a, group, stage) and joins(plan, b, group, stage)
  require plan.stages[group].size > 2 and plan.stages[stage].carries
  claim not play_each_other(plan, a, b)

  (:place(_, first), :place(_, second)) = (a, b) else return
  (some(:seat(_, home)), some(:seat(_, away))) = (plan.wires.get(a), plan.wires.get(b)) else return
  prove carrying.is_origin(plan, stage, home, away, Origin { group, home: first, away: second })
}

spec fn describes(plan: Plan, group: StageId, stage: StageId, reach: Reach) -> Bool {
  every trail: List<Source> {
    if arrives(plan, group, trail, stage) { allows(reach, trail) }
  }
}

spec fn allows(reach: Reach, trail: [Source]) -> Bool {
  match reach {
    :nobody => false
    :one(wire) => trail.has(wire)
    :several => true
  }
}

spec fn arrives(plan: Plan, group: StageId, trail: [Source], stage: StageId) -> Bool {
  is_trail(plan, group, trail)
    and plan.wires.get(trail[trail.size - 1]) is some(:seat(id, _))
    and id == stage
}

// A trail is the places that one team takes, starting with its place in the group.
spec fn is_trail(plan: Plan, group: StageId, trail: [Source]) -> Bool {
  claim if result { trail.size > 0 }

  some(:place(stage, _)) = trail.last() else return false
  if trail.size == 1 { return stage == group }
  earlier = trail[..trail.size - 1]
  plan.wires.get(earlier[earlier.size - 1]) is some(:seat(id, _))
    and id == stage
    and is_trail(plan, group, earlier)
}
