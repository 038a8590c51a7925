// Plans for the tests of other files.
import random
import ./hall { Court }
import ./loose_ends
import ./plan { Plan, Source, StageId }
import ./stage { Booking, Pairing, Round, Stage }

pub fn id_of(plan: Plan, name: Str) -> StageId {
  plan.stages.keys().first_where(id => plan.stages[id].name == name) else panic("no stage {name}")
}

// Four teams in Group A, whose id is 1.
pub fn one_group() -> Plan {
  var plan = Plan()
  plan.set_teams(Map.of([1, 2, 3, 4], id => (id, "Team {id}")))
  add_stage(edit plan, "Group A", 1, plan.teams.keys().map(id => Source.team(id)))
  plan
}

// Adds a stage with the next id, and a seat for each entrant.
pub fn add_stage(
  edit plan: Plan,
  name: Str,
  round: Round,
  entrants: [Source],
  carries: Bool = false,
) {
  id = plan.stages.size + 1
  var stages = copy plan.stages
  stages[id] = Stage(name, entrants.size, round)
  if carries { stages[id].set_carrying(true) }
  plan.set_stages(stages)
  for seat, from in entrants { plan.connect(from, :seat(id, seat)) }
}

fn rank(edit plan: Plan, finishers: [Source]) {
  for at, from in finishers { plan.connect(from, :rank(at)) }
}

// Group A's 3rd and 4th play off, to join its top two in a carrying group.
pub fn with_play_off() -> Plan {
  var plan = one_group()
  add_stage(edit plan, "Play-off", 2, [:place(1, 2), :place(1, 3)])
  add_stage(edit plan, "Top", 3, [:place(1, 0), :place(1, 1), :place(2, 0)], carries: true)
  rank(edit plan, [:place(3, 0), :place(3, 1), :place(3, 2), :place(2, 1)])
  plan
}

// Group A's top three pass through two groups with nothing to play, on their way to a final.
pub fn with_idle_groups() -> Plan {
  var plan = one_group()
  add_stage(edit plan, "Middle", 2, [:place(1, 0), :place(1, 1), :place(1, 2)], carries: true)
  add_stage(edit plan, "Top", 3, [:place(2, 0), :place(2, 1), :place(2, 2)], carries: true)
  add_stage(edit plan, "Final", 4, [:place(3, 0), :place(3, 1)])
  rank(edit plan, [:place(4, 0), :place(4, 1), :place(3, 2), :place(1, 3)])
  plan
}

// A small plan that's wired at random, round by round. About one wire in `cut_one_in` is then cut.
pub fn random_plan(seed: u32, cut_one_in: Int? = 1000) -> Plan {
  var rng = random.new(seed), plan = Plan()
  plan.set_teams(Map.of_pairs(List.filled_by(rng.between(3, 7), id => (id, "Team {id}"))))
  for round in 1..=rng.between(1, 4) {
    var waiting = loose_ends.dangling(plan)
    rng.shuffle(edit waiting)
    while waiting.size >= 2 and rng.chance(0.8) {
      id = plan.stages.size + 1
      size = min(rng.between(2, 4), waiting.size)
      var stages = copy plan.stages
      stages[id] = Stage("S{id}", size, round, row: rng.below(9))
      plan.set_stages(stages)
      for seat in 0..size { plan.connect(waiting.remove(0), :seat(id, seat)) }
    }
  }

  finish(edit plan, edit rng, cut_one_in)
  plan
}

fn finish(edit plan: Plan, edit rng: random.Rng, cut_one_in: Int?) {
  var finishers = loose_ends.dangling(plan)
  rng.shuffle(edit finishers)
  rank(edit plan, finishers)
  for source in plan.wires.keys() {
    if cut_one_in is some(odds) and rng.below(odds) == 0 { plan.cut(source) }
  }
}

// The same, but most of its groups carry results over. Teams often go on together, so that some
// groups have nothing to play.
pub fn random_carrying_plan(seed: u32, cut_one_in: Int? = 1000) -> Plan {
  var rng = random.new(seed), plan = Plan()
  plan.set_teams(Map.of_pairs(List.filled_by(rng.between(4, 7), id => (id, "Team {id}"))))
  for round in 1..=4 {
    var waiting = loose_ends.dangling(plan).reversed()
    if rng.chance(0.4) { rng.shuffle(edit waiting) }
    while waiting.size >= 2 and rng.chance(0.85) {
      var entrants = List.filled_by(min(rng.between(2, 4), waiting.size), _ => waiting.remove(0))
      rng.shuffle(edit entrants)
      carries = entrants.size > 2 and rng.chance(0.8)
      add_stage(edit plan, "S{plan.stages.size + 1}", round, entrants, carries: carries)
    }
  }

  finish(edit plan, edit rng, cut_one_in)
  plan
}

// The group that the game between two seats is carried from. It shares no code with the rules.
pub fn carried_from(plan: Plan, id: StageId, home: Int, away: Int) -> StageId? {
  wires = plan.wires.filter((_, to) => to == :seat(id, home) or to == :seat(id, away)).keys()
  [:place(first, _), :place(second, _)] = wires else return none
  is_one_group = first == second and plan.stages[first].size >= 3
  if plan.stages[id].carries and is_one_group { first } else { none }
}

// Gives most games a time in their round's three hours, on one of two courts.
pub fn with_random_times(take plan: Plan, seed: u32) -> Plan {
  var rng = random.new(seed), stages = copy plan.stages
  for _, edit stage in stages {
    for pairing in stage.pairings() {
      start = stage.round * 180 + rng.below(36) * 5
      if rng.chance(0.9) {
        stage.book(pairing, Booking { start, court: rng.between(1, 2) })
      }
    }
  }

  plan.set_stages(stages)
  plan
}

// Gives one game of the stage with this name a time, which is written as in 1430.
pub fn book(edit plan: Plan, name: Str, time: Int, seats: (Int, Int) = (0, 1), court: Court = 1) {
  var stages = copy plan.stages
  booking = Booking { start: time / 100 * 60 + time % 100, court }
  stages[id_of(plan, name)].book(Pairing { home: seats.0, away: seats.1 }, booking)
  plan.set_stages(stages)
}
