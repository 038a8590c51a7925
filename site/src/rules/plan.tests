import json
import ./hall { Minute }
import ./stage { Booking, Pairing, only_game }

// Three teams, a group of three in round 1, and two matches in round 2.
fn small_plan() -> Plan {
  var plan = Plan()
  plan.set_teams(Map.of([1, 2, 3], id => (id, "Team {id}")))
  plan.set_stages(Map.of_pairs([
    (1, Stage("A", 3, 1)), (2, Stage("M", 2, 2)), (3, Stage("N", 2, 2)),
  ]))
  plan
}

fn book(edit plan: Plan, id: StageId, game: Pairing, start: Minute) {
  var stages = copy plan.stages
  stages[id].book(game, Booking { start, court: 1 })
  plan.set_stages(stages)
}

test "a place leads one way, and a seat takes one wire" {
  var plan = small_plan()
  plan.connect(:place(1, 0), :seat(2, 0))
  plan.connect(:place(1, 0), :seat(2, 1))
  expect plan.wires == Map.of_pairs([(Source.place(1, 0), Target.seat(2, 1))])
  plan.connect(:place(1, 2), :seat(2, 1))
  expect plan.wires == Map.of_pairs([(Source.place(1, 2), Target.seat(2, 1))])
}

test "a wire has to go to a later round, and to something that's there" {
  var plan = small_plan()
  expect plan.connect(:place(2, 0), :seat(1, 0)) fails :wrong_round(2, 1)
  expect plan.connect(:place(2, 0), :seat(3, 0)) fails :wrong_round(2, 3)
  expect plan.connect(:place(2, 0), :seat(2, 1)) fails :wrong_round(2, 2)
  expect plan.connect(:place(2, 2), :rank(0)) fails :gone
  expect plan.connect(:place(2, 0), :rank(3)) fails :gone
}

test "a wire has to go to a later time, whichever is set first" {
  var plan = small_plan()
  book(edit plan, 1, Pairing { home: 1, away: 2 }, 600)
  book(edit plan, 2, only_game, 600)
  expect plan.connect(:place(1, 0), :seat(2, 0)) fails :wrong_time(1, 2)
  plan.connect(:place(1, 0), :seat(3, 0))
  expect book(edit plan, 3, only_game, 599) fails :wrong_time(1, 3)
  book(edit plan, 3, only_game, 601)
  expect book(edit plan, 1, only_game, 700) fails :wrong_time(1, 3)
}

test "a wire goes with its team, its rank or its place" {
  var plan = small_plan()
  plan.connect(:team(1), :seat(1, 0))
  plan.connect(:place(2, 1), :rank(2))
  plan.connect(:place(1, 2), :seat(2, 0))
  plan.connect(:place(1, 1), :seat(2, 1))
  plan.set_teams(plan.teams.filter((id, _) => id != 1))
  var stages = copy plan.stages
  stages[1].resize(2)
  plan.set_stages(stages)
  expect plan.wires.keys() == [Source.place(1, 1)]
}

test "a saved plan is only read if it keeps the rules" {
  var plan = small_plan()
  plan.connect(:place(1, 0), :seat(2, 0))
  plan.connect(:place(1, 1), :seat(2, 1))
  saved = json.encode(plan)
  expect json.try_decode<Plan>(saved) == plan
  expect json.try_decode<Plan>(saved.replace(`"round":1`, `"round":2`)) is none
  expect json.try_decode<Plan>(saved.replace(`"seat":[2,1]`, `"seat":[2,0]`)) is none
  expect json.try_decode<Plan>(saved.replace(`"seat":[2,1]`, `"seat":[9,0]`)) is none
}
