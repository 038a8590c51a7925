// Which games are carried over from an earlier group, and so aren't played. That isn't saved, but
// follows from the wires.
import ./plan { Plan, Source, StageId, Stages, Target }
import ./stage { Pairing, Stage }

// Where a carried game comes from: a group, and the places that its two teams took there.
pub data Origin { group: StageId, home: Int, away: Int }

// The stage carries results over, and these two seats are wired straight from places of one group.
pub spec fn is_origin(plan: Plan, id: StageId, home: Int, away: Int, origin: Origin) -> Bool {
  home != away
    and plan.wires.get(:place(origin.group, origin.home)) == Target.seat(id, home)
    and plan.wires.get(:place(origin.group, origin.away)) == Target.seat(id, away)
    and plan.stages[origin.group].size > 2
    and plan.stages[id].carries
}

pub spec fn is_carried(plan: Plan, id: StageId, home: Int, away: Int) -> Bool {
  any origin: Origin { is_origin(plan, id, home, away, origin) }
}

// The group that a wire could bring results from. None come from a match.
pub fn group_of(plan: Plan, from: Source) -> StageId? {
  if from is :place(id, _) and not plan.stages[id].is_match() { id } else { none }
}

// What one stage carries over. It has the group and the place of each seat that brings results.
pub type Carryover { places: Map<Int, (StageId, Int)> = Map() }

pub fn Carryover.new(plan: Plan, id: StageId) -> Carryover {
  claim every home: Int, away: Int, origin: Origin {
    (result.origin(home, away) == origin) == is_origin(plan, id, home, away, origin)
  }

  claim every home: Int, away: Int { result.has(home, away) == is_carried(plan, id, home, away) }

  if not plan.stages[id].carries { return Carryover {} }
  var places = Map<Int, (StageId, Int)>()
  for from, to in plan.wires {
    invariant every seat: Int, group: StageId, index: Int {
      (places.get(seat) == (group, index))
        == (plan.wires.get(:place(group, index)) == Target.seat(id, seat)
          and plan.stages[group].size > 2
          and not _rest.has(:place(group, index)))
    }

    if to is :seat(of, seat) and of == id and from is :place(_, index) {
      if group_of(plan, from) is some(group) { places[seat] = (group, index) }
    }
  }

  Carryover { places }
}

// It's none if the game between these seats is played.
pub fn Carryover.origin(self, home: Int, away: Int) -> Origin? {
  (group, first) = try @places.get(home)
  (other, second) = try @places.get(away)
  if home != away and group == other { Origin { group, home: first, away: second } } else { none }
}

pub fn Carryover.has(self, home: Int, away: Int) -> Bool { @origin(home, away) is not none }

pub fn games_to_play(plan: Plan, id: StageId) -> List<Pairing> {
  claim every game: Pairing {
    result.has(game)
      == (game.away < plan.stages[id].size and not is_carried(plan, id, game.home, game.away))
  }

  carried = Carryover(plan, id)
  plan.stages[id].pairings().filter(game => not carried.has(game.home, game.away))
}

pub fn game_count(plan: Plan) -> Int {
  plan.stages.keys().sum(id => {
    if plan.stages[id].carries {
      games_to_play(plan, id).size
    } else {
      plan.stages[id].game_count()
    }
  })
}

// A seat plays each of the others once, even an empty one, unless that game is carried.
pub spec fn games_in_seat(plan: Plan, id: StageId, seat: Int) -> Int {
  opaque

  stage = plan.stages.get(id) else return 0
  stage.size - 1 - range_list(0, stage.size).count(other => is_carried(plan, id, seat, other))
}

pub fn count_games_in_seat(plan: Plan, id: StageId, seat: Int) -> Int {
  claim result == games_in_seat(plan, id, seat)

  (carried, size) = (Carryover(plan, id), plan.stages[id].size)
  var games: Int = size - 1
  for other in 0..size {
    invariant games == size - 1 - range_list(0, other).count(it => is_carried(plan, id, seat, it))

    if carried.has(seat, other) { games -= 1 }
  }

  games
}

pub spec fn has_games(plan: Plan, id: StageId) -> Bool {
  plan.stages.get(id) is some(stage) and any game: Pairing {
    game.away < stage.size and not is_carried(plan, id, game.home, game.away)
  }
}

// The group that all of a stage's games are carried from, if it's left with nothing to play.
fn sole_origin(plan: Plan, id: StageId) -> StageId? {
  require plan.stages.has(id)
  claim (result is none) == has_games(plan, id)
  claim if result is some(group) {
    plan.stages.has(group)
      and plan.stages[group].round < plan.stages[id].round
      and every before: StageId { feeds(plan, before, id) == (before == group) }
  }

  carried = Carryover(plan, id)
  for seat in 2..plan.stages[id].size {
    if not carried.has(0, seat) { return none }
  }

  carried.origin(0, 1)?.group
}

spec fn feeds(plan: Plan, before: StageId, id: StageId) -> Bool {
  any place: Int, seat: Int {
    plan.wires.get(:place(before, place)) == Target.seat(id, seat)
  }
}

pub fn has_nothing_to_play(plan: Plan, id: StageId) -> Bool {
  require plan.stages.has(id)
  claim result != has_games(plan, id)

  sole_origin(plan, id) is not none
}

// Where the teams that leave a stage last played: there, or if it has nothing to play, in the
// nearest group before it that has.
pub spec fn last_played(plan: Plan, id: StageId) -> StageId {
  opaque

  claim if plan.stages.has(id) { plan.stages.has(result) }
  decreases plan.stages.get(id)?.round else 0

  if has_games(plan, id) { return id }
  before = plan.stages.keys().first_where(it => feeds(plan, it, id)) else return id
  last_played(plan, before)
}

pub fn find_last_played(plan: Plan, id: StageId) -> StageId {
  require plan.stages.has(id)
  claim result == last_played(plan, id) and has_games(plan, result)
  claim terminates
  decreases plan.stages[id].round

  if sole_origin(plan, id) is some(group) { find_last_played(plan, group) } else { id }
}

// No carried game has a time, a court or a score of its own.
pub spec fn carried_games_are_bare(plan: Plan) -> Bool {
  every id, stage in plan.stages {
    every game: Pairing {
      if is_carried(plan, id, game.home, game.away) {
        not stage.bookings.has(game) and not stage.scores.has(game)
      }
    }
  }
}

pub fn has_leftovers(plan: Plan) -> Bool {
  claim result != carried_games_are_bare(plan)

  for id, stage in plan.stages {
    if not stage.carries { continue }
    carried = Carryover(plan, id)
    if stage.bookings.any((game, _) => carried.has(game.home, game.away)) { return true }
    if stage.scores.any((game, _) => carried.has(game.home, game.away)) { return true }
  }

  false
}

// Takes the time, the court and the score from each game that has become carried.
pub fn clear_leftovers(edit plan: Plan) {
  claim succeeds and every from: Source { plan.wires.get(from) == (old plan).wires.get(from) }
  claim clears_just_carried(old plan, plan)
  claim if carried_games_are_bare(old plan) { identical(plan, old plan) }

  if not has_leftovers(plan) { return }
  var stages = Stages()
  for id, _ in plan.stages {
    invariant every it: StageId {
      stages.has(it) == (plan.stages.has(it) and not _rest.has(it))
    }

    invariant every it, stage in stages {
      is_cleared(plan, it, plan.stages[it], stage) and has_same_shape(plan.stages[it], stage)
    }

    stages[id] = cleared(plan, id)
  }

  spec before = plan
  prove every id, stage in stages {
    every game, booking in stage.bookings { plan.stages[id].bookings.get(game) == booking }
  }

  plan.set_stages(stages)
  proof carry_alike(before, plan)
}

proof fn carry_alike(before: Plan, after: Plan) {
  require every from: Source { after.wires.get(from) == before.wires.get(from) }
  require every id, was in before.stages {
    after.stages.get(id) is some(now)
      and has_same_shape(was, now)
      and is_cleared(before, id, was, now)
  }

  claim clears_just_carried(before, after)

  prove every id: StageId, home: Int, away: Int, origin: Origin {
    is_origin(after, id, home, away, origin) == is_origin(before, id, home, away, origin)
  }

  prove every id: StageId, home: Int, away: Int {
    is_carried(after, id, home, away) == is_carried(before, id, home, away)
  }
}

fn cleared(plan: Plan, id: StageId) -> Stage {
  claim is_cleared(plan, id, plan.stages[id], result) and has_same_shape(plan.stages[id], result)

  carried = Carryover(plan, id)
  var stage = plan.stages[id]
  stage.clear_where(game => carried.has(game.home, game.away))
  stage
}

spec fn has_same_shape(was: Stage, now: Stage) -> Bool {
  now.size == was.size and now.round == was.round and now.carries == was.carries
}

// A game that's carried afterward has no time, court or score, and any other has those that it had.
pub spec fn clears_just_carried(before: Plan, after: Plan) -> Bool {
  every id, was in before.stages {
    after.stages.get(id) is some(now) and is_cleared(after, id, was, now)
  }
}

spec fn is_cleared(plan: Plan, id: StageId, was: Stage, now: Stage) -> Bool {
  every game: Pairing {
    if is_carried(plan, id, game.home, game.away) {
      not now.bookings.has(game) and not now.scores.has(game)
    } else {
      now.bookings.get(game) == was.bookings.get(game)
        and now.scores.get(game) == was.scores.get(game)
    }
  }
}
