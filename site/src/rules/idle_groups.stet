// A group whose games are all carried has nothing to play. Rest and rematches look back past it, to
// where its teams last played.
import ./carrying { Carryover, is_carried }
import ./plan { Plan, StageId, Target }
import ./stage { Pairing }

pub spec fn has_games(plan: Plan, id: StageId) -> Bool {
  plan.stages.get(id) is some(stage) and any game: Pairing {
    game.away < stage.size and not is_carried(plan, id, game.home, game.away)
  }
}

// The group that all of a stage's games are carried from, if it's left with nothing to play.
fn sole_origin(plan: Plan, id: StageId) -> StageId? {
  require plan.stages.has(id)
  claim (result is none) == has_games(plan, id)
  claim if result is some(group) {
    plan.stages.has(group)
      and plan.stages[group].round < plan.stages[id].round
      and every before: StageId { feeds(plan, before, id) == (before == group) }
  }

  carried = Carryover(plan, id)
  for seat in 2..plan.stages[id].size {
    if not carried.has(0, seat) { return none }
  }

  carried.origin(0, 1)?.group
}

spec fn feeds(plan: Plan, before: StageId, id: StageId) -> Bool {
  any place: Int, seat: Int {
    plan.wires.get(:place(before, place)) == Target.seat(id, seat)
  }
}

pub fn has_nothing_to_play(plan: Plan, id: StageId) -> Bool {
  require plan.stages.has(id)
  claim result != has_games(plan, id)

  sole_origin(plan, id) is not none
}

// Where the teams that leave a stage last played: there, or if it has nothing to play, in the
// nearest group before it that has.
pub spec fn last_played(plan: Plan, id: StageId) -> StageId {
  opaque

  claim if plan.stages.has(id) { plan.stages.has(result) }
  decreases plan.stages.get(id)?.round else 0

  if has_games(plan, id) { return id }
  before = plan.stages.keys().first_where(it => feeds(plan, it, id)) else return id
  last_played(plan, before)
}

pub fn find_last_played(plan: Plan, id: StageId) -> StageId {
  require plan.stages.has(id)
  claim result == last_played(plan, id) and has_games(plan, result)
  claim terminates
  decreases plan.stages[id].round

  if sole_origin(plan, id) is some(group) { find_last_played(plan, group) } else { id }
}
