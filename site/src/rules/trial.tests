import ./formats { Format }
import ./samples { id_of, random_plan }

fn final_table(plan: Plan) -> List<TeamId?> {
  trial = run(plan)
  List.filled_by(plan.teams.size, rank => trial.table.get(rank))
}

fn set_score(edit plan: Plan, id: StageId, home: stage.Goals, away: stage.Goals) {
  var stages = copy plan.stages
  stages[id].score(stage.only_game, Score { home, away })
  plan.set_stages(stages)
}

test "an upset in the first round flows through to the final table" {
  var plan = Format.knockout.plan()
  expect final_table(plan).all(team => team is none)
  for id in plan.in_order() { set_score(edit plan, id, 12, 10) }
  expect final_table(plan) == [1, 5, 3, 7, 2, 6, 4, 8]
  set_score(edit plan, id_of(plan, "Quarter 1"), 10, 12)
  expect final_table(plan) == [2, 5, 3, 7, 1, 6, 4, 8]
}

test "a drawn match holds up only what comes after it" {
  var plan = Format.knockout.plan()
  for id in plan.in_order() { set_score(edit plan, id, 12, 10) }
  set_score(edit plan, id_of(plan, "Semi-final 1"), 11, 11)
  expect final_table(plan) == [none, none, none, none, 2, 6, 4, 8]
  expect run(plan).riders.get(:place(id_of(plan, "Semi-final 2"), 0)) == 5
}

// Follows one team by itself, to the rank that it ends at.
fn destination(plan: Plan, from: Source) -> Int? {
  match try plan.wires.get(from) {
    :rank(rank) => rank
    :seat(id, seat) => {
      order = try standings.finishing_order(plan.stages[id])
      destination(plan, :place(id, try order.find(seat)))
    }
  }
}

test "once everything is wired and played, each team has the rank that its own wires lead to" (
  seed: u32,
) {
  var plan = random_plan(seed, cut_one_in: none)
  plan.set_stages(played_out(plan, seed))
  table = final_table(plan)
  for team, _ in plan.teams {
    expect table[destination(plan, :team(team)) else panic("every team is ranked")] == team
  }
}

test "playing out keeps the scores that were entered" {
  var plan = Format.knockout.plan()
  set_score(edit plan, 1, 0, 99)
  expect played_out(plan, 7)[1].scores[stage.only_game] == Score { home: 0, away: 99 }
  expect without_scores(plan) == Format.knockout.plan().stages
}
