// Plans for the tests of other files.
import random
import ./loose_ends
import ./plan { Plan, StageId }
import ./stage { Booking, Court, Pairing, Stage }

pub fn id_of(plan: Plan, name: Str) -> StageId {
  plan.stages.keys().first_where(id => plan.stages[id].name == name) else panic("no stage {name}")
}

// A small plan that's wired at random, round by round. About one wire in `cut_one_in` is then cut.
pub fn random_plan(seed: u32, cut_one_in: Int? = 1000) -> Plan {
  var rng = random.new(seed), plan = Plan()
  plan.set_teams(Map.of_pairs(List.filled_by(rng.between(3, 7), id => (id, "Team {id}"))))
  for round in 1..=rng.between(1, 4) {
    var waiting = loose_ends.dangling(plan)
    rng.shuffle(edit waiting)
    while waiting.size >= 2 and rng.chance(0.8) {
      id = plan.stages.size + 1
      size = min(rng.between(2, 4), waiting.size)
      var stages = copy plan.stages
      stages[id] = Stage("S{id}", size, round, row: rng.below(9))
      plan.set_stages(stages)
      for seat in 0..size { plan.connect(waiting.remove(0), :seat(id, seat)) }
    }
  }

  var finishers = loose_ends.dangling(plan)
  rng.shuffle(edit finishers)
  for rank, source in finishers { plan.connect(source, :rank(rank)) }
  for source in plan.wires.keys() {
    if cut_one_in is some(odds) and rng.below(odds) == 0 { plan.cut(source) }
  }

  plan
}

// Gives most games a time in their round's three hours, on one of two courts.
pub fn with_random_times(take plan: Plan, seed: u32) -> Plan {
  var rng = random.new(seed), stages = copy plan.stages
  for _, edit stage in stages {
    for pairing in stage.pairings() {
      start = stage.round * 180 + rng.below(36) * 5
      if rng.chance(0.9) {
        stage.book(pairing, Booking { start, court: rng.between(1, 2) })
      }
    }
  }

  plan.set_stages(stages)
  plan
}

// Gives one game of the stage with this name a time, which is written as in 1430.
pub fn book(edit plan: Plan, name: Str, time: Int, seats: (Int, Int) = (0, 1), court: Court = 1) {
  var stages = copy plan.stages
  booking = Booking { start: time / 100 * 60 + time % 100, court }
  stages[id_of(plan, name)].book(Pairing { home: seats.0, away: seats.1 }, booking)
  plan.set_stages(stages)
}
