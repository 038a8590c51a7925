import ./formats { Format }
import ./samples { carried_from, id_of, random_carrying_plan }

fn played(plan: Plan, name: Str) -> List<(Int, Int)> {
  games_to_play(plan, id_of(plan, name)).map(game => (game.home, game.away)).sorted()
}

test "teams that go on together don't meet again, for as long as the wires say so" {
  var plan = Format.main_round.plan()
  expect played(plan, "Main 1") == [(0, 2), (0, 3), (1, 2), (1, 3)]
  expect played(plan, "Placement").size == 13
  plan.cut(:place(id_of(plan, "Group A"), 1))
  expect played(plan, "Main 1") == [(0, 1), (0, 2), (0, 3), (1, 2), (1, 3)]
  plan.connect(:place(id_of(plan, "Group B"), 3), :seat(id_of(plan, "Main 1"), 1))
  expect played(plan, "Main 1") == [(0, 1), (0, 2), (0, 3)]
}

test "the games to play agree with looking at each game's two wires" (seed: u32) {
  plan = random_carrying_plan(seed, cut_one_in: 12)
  for id, stage in plan.stages {
    expect games_to_play(plan, id)
      == stage.pairings().filter(game => carried_from(plan, id, game.home, game.away) is none)
  }
}
