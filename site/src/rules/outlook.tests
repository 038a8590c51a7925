import ./formats { Format }
import ./samples { carried_from, id_of, random_carrying_plan, random_plan }

fn games(plan: Plan, team: Int) -> (Int, Int) {
  outlook = outlooks(plan)[:team(team)]
  (outlook.shortest.games, outlook.longest.games)
}

test "the formats give the games that their summaries say" {
  expect games(Format.four_groups.plan(), each(1..=8)) == (6, 6)
  expect games(Format.four_groups.plan(), 9) == (5, 5)
  expect games(Format.two_groups.plan(), 14) == (7, 8)
  expect games(Format.main_round.plan(), 1) == (6, 7)
  expect games(Format.main_round.plan(), 9) == (5, 7)
  expect games(Format.knockout.plan(), 8) == (3, 3)
  expect games(Format.blank.plan(), 1) == (0, 0)
}

test "a dangling loser only strands the teams that could be it" {
  var plan = Format.knockout.plan()
  loser = Source.place(id_of(plan, "Quarter 1"), 1)
  plan.cut(loser)
  found = outlooks(plan)
  expect plan.teams.keys().filter(id => found[:team(id)].can_get_stuck) == [1, 2]
  expect found[:team(1)].shortest == Route { steps: [:team(1), loser], games: 1 }
  expect games(plan, 1) == (1, 3)
}

// Every way that it can end: the games played, and whether the team got a rank.
fn endings(plan: Plan, from: Source) -> List<(Int, Bool)> {
  some(:seat(id, seat)) = plan.wires.get(from) else return [(0, plan.wires.has(from))]
  opponents = plan.stages[id].pairings().count(game => {
    game.has(seat) and carried_from(plan, id, game.home, game.away) is none
  })

  plan.places(id).flat_map(place => endings(plan, place)).map(end => (end.0 + opponents, end.1))
}

test "outlooks agree with trying every route" (seed: u32) {
  plan = each(random_plan(seed, cut_one_in: 8), random_carrying_plan(seed, cut_one_in: 8))
  for from, outlook in outlooks(plan) {
    ends = endings(plan, from)
    expect ends.map(end => end.0).min() == outlook.shortest.games
    expect ends.map(end => end.0).max() == outlook.longest.games
    expect ends.filter(end => end.1).map(end => end.0).min() == outlook.shortest_finished?.games
    expect ends.any(end => not end.1) == outlook.can_get_stuck
  }
}
