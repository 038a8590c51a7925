// The teams, the stages and the wires between them. The rules of wiring are claims on Plan, so no
// handler, saved copy or opened file can break them.
import json { Json }
import ./stage { Stage }

pub type TeamId = Int
pub type StageId = Int
pub type Teams = Map<TeamId, Text>
pub type Stages = Map<StageId, Stage>

// Where a wire starts. A team's own wire takes it to its first seat.
pub type Source = team(TeamId) | place(stage: StageId, index: Int)

// Where a wire ends. The final ranking has a rank for each team, and they count from 0.
pub type Target = seat(stage: StageId, index: Int) | rank(Int)

pub Source is Json
pub Target is Json

// Why a wire can't be there.
pub type Refusal =
  | gone
  | wrong_round(from: StageId, to: StageId)
  | wrong_time(from: StageId, to: StageId)

// Since `wires` is a map, nothing leads to two places.
pub type Plan {
  pub readonly teams: Teams = Map(),
  pub readonly stages: Stages = Map(),
  pub readonly wires: Map<Source, Target> = Map(),
}
  // Both ends of every wire exist.
  claim every from, to in @wires { has_ends(@teams, @stages, from, to) }
  // No seat or rank gets two teams.
  // allow(slow-guard): a tournament has a few hundred wires.
  claim every a, end_of_a in @wires {
    every b, end_of_b in @wires { a == b or end_of_a != end_of_b }
  }
  // No stage feeds an earlier one.
  claim every from, to in @wires { runs_forward(@stages, from, to) }

pub Plan is Json

pub fn Plan.new() -> Plan { Plan {} }

pub fn Plan.has_source(self, source: Source) -> Bool { is_source(@teams, @stages, source) }
pub fn Plan.has_target(self, target: Target) -> Bool { is_target(@teams, @stages, target) }

fn has_ends(teams: Teams, stages: Stages, from: Source, to: Target) -> Bool {
  is_source(teams, stages, from) and is_target(teams, stages, to)
}

fn is_source(teams: Teams, stages: Stages, source: Source) -> Bool {
  match source {
    :team(id) => teams.has(id)
    :place(id, index) => stages.get(id) is some(stage) and 0 <= index < stage.size
  }
}

fn is_target(teams: Teams, stages: Stages, target: Target) -> Bool {
  match target {
    :seat(id, index) => stages.get(id) is some(stage) and 0 <= index < stage.size
    :rank(index) => 0 <= index < teams.size
  }
}

// A wire between stages goes to a later round. Where there are times, each game of the seat that
// it fills starts later than each game of the stage that it leaves.
fn runs_forward(stages: Stages, from: Source, to: Target) -> Bool {
  (:place(from_id, _), :seat(to_id, seat)) = (from, to) else return true
  before = stages.get(from_id) else return true
  after = stages.get(to_id) else return true
  before.round < after.round and every _, earlier in before.bookings {
    every game, later in after.bookings { not game.has(seat) or earlier.start < later.start }
  }
}

// The claim on Plan and the code that keeps it both call `runs_forward`. This says the harm in
// other words, so that a slip there would show: no team is due in a game that starts no later than
// one that decides whether it's in it.
pub proof fn no_game_feeds_an_earlier_one(
  plan: Plan,
  first: StageId,
  place: Int,
  second: StageId,
  seat: Int,
) {
  require plan.wires.get(:place(first, place)) == Target.seat(second, seat)
  claim every _, deciding in plan.stages[first].bookings {
    every game, next in plan.stages[second].bookings {
      if game.home == seat or game.away == seat { next.start > deciding.start }
    }
  }
}

fn why_backward(stages: Stages, from: Source, to: Target) -> Refusal {
  (:place(from_id, _), :seat(to_id, _)) = (from, to) else return :gone
  is_later_round = stages[from_id].round < stages[to_id].round
  if is_later_round { :wrong_time(from_id, to_id) } else { :wrong_round(from_id, to_id) }
}

pub fn Plan.can_connect(self, from: Source, to: Target) -> Bool {
  has_ends(@teams, @stages, from, to) and runs_forward(@stages, from, to)
}

// Leads `from` to `to` instead of where it went. Whatever led to `to` before is left loose.
pub fn Plan.connect(edit self, from: Source, to: Target) {
  claim succeeds == (old self).can_connect(from, to)
  claim if fails { identical(self, old self) } else { @wires.get(from) == to }
  claim every other, end in old @wires { other == from or end == to or @wires.get(other) == end }
  claim every other, end in @wires { other == from or (old @wires).get(other) == end }
  claim identical(@teams, old @teams) and identical(@stages, old @stages)

  if not has_ends(@teams, @stages, from, to) { fail Refusal.gone }
  if not runs_forward(@stages, from, to) { fail why_backward(@stages, from, to) }
  @wires.retain((_, end) => end != to)
  @wires[from] = to
}

pub fn Plan.cut(edit self, from: Source) {
  claim not @wires.has(from)
  claim every other: Source {
    other == from or @wires.get(other) == (old @wires).get(other)
  }

  claim identical(@teams, old @teams) and identical(@stages, old @stages)

  @wires.swap_remove(from)
}

// Adds, renames or removes teams. A wire goes only if its team or its rank has gone.
pub fn Plan.set_teams(edit self, take teams: Teams) {
  claim every from, to in old @wires { @wires.has(from) == has_ends(@teams, @stages, from, to) }
  claim every from, to in @wires { (old @wires).get(from) == to }
  claim identical(@teams, old teams) and identical(@stages, old @stages)

  @wires = @wires.filter((from, to) => has_ends(teams, @stages, from, to))
  @teams = teams
}

// Adds, changes or removes stages. A wire goes only if its place or its seat has gone, and the
// change is refused if it would turn any other wire backward.
pub fn Plan.set_stages(edit self, stages: Stages) {
  claim succeeds == every from, to in old @wires {
    not has_ends(@teams, stages, from, to) or runs_forward(stages, from, to)
  }

  claim if fails { identical(self, old self) } else { identical(@stages, stages) }
  claim every from, to in old @wires { @wires.has(from) == has_ends(@teams, @stages, from, to) }
  claim every from, to in @wires { (old @wires).get(from) == to }
  claim identical(@teams, old @teams)

  kept = @wires.filter((from, to) => has_ends(@teams, stages, from, to))
  for from, to in kept {
    if not runs_forward(stages, from, to) { fail why_backward(stages, from, to) }
  }

  (@stages, @wires) = (stages, kept)
}

// What leads to each seat and rank that has a wire.
pub fn Plan.feeders(self) -> Map<Target, Source> {
  claim every from, to in @wires { result.get(to) == from }
  claim every to, from in result { @wires.get(from) == to }

  var feeders = Map<Target, Source>()
  for from, to in @wires { feeders[to] = from }
  feeders
}

// The stages as they're drawn: round by round, and from the top down. So each one comes after all
// that feed it.
pub fn Plan.in_order(self) -> List<StageId> {
  claim every id: StageId { result.has(id) == @stages.has(id) }
  claim every j in 0..result.size {
    every i in 0..j {
      result[i] != result[j] and @stages[result[i]].round <= @stages[result[j]].round
    }
  }

  @stages.keys().sorted_by(id => (@stages[id].round, @stages[id].row))
}

pub fn Plan.places(self, id: StageId) -> List<Source> {
  require @stages.has(id)
  claim every source: Source {
    result.has(source) == (source is :place(of, _) and of == id and @has_source(source))
  }

  places = List.filled_by(@stages[id].size, index => Source.place(id, index))
  prove every source: Source {
    if source is :place(of, index) and of == id and @has_source(source) { places[index] == source }
  }

  places
}

pub fn Plan.seats(self, id: StageId) -> List<Target> {
  require @stages.has(id)
  claim every target: Target {
    result.has(target) == (target is :seat(of, _) and of == id and @has_target(target))
  }

  seats = List.filled_by(@stages[id].size, index => Target.seat(id, index))
  prove every target: Target {
    if target is :seat(of, index) and of == id and @has_target(target) { seats[index] == target }
  }

  seats
}

pub fn Plan.ranks(self) -> List<Target> {
  claim every target: Target {
    result.has(target) == (target is :rank(_) and @has_target(target))
  }

  ranks = List.filled_by(@teams.size, index => Target.rank(index))
  prove every target: Target {
    if target is :rank(index) and @has_target(target) { ranks[index] == target }
  }

  ranks
}
