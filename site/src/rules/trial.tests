import ./formats { Format }
import ./samples { carried_from, id_of, random_carrying_plan, random_plan }

fn final_table(plan: Plan) -> List<TeamId?> {
  trial = run(plan)
  List.filled_by(plan.teams.size, rank => trial.table.get(rank))
}

fn set_score(edit plan: Plan, id: StageId, home: stage.Goals, away: stage.Goals) {
  var stages = copy plan.stages
  stages[id].score(stage.only_game, Score { home, away })
  plan.set_stages(stages)
}

test "an upset in the first round flows through to the final table" {
  var plan = Format.knockout.plan()
  expect final_table(plan).all(team => team is none)
  for id in plan.in_order() { set_score(edit plan, id, 12, 10) }
  expect final_table(plan) == [1, 5, 3, 7, 2, 6, 4, 8]
  set_score(edit plan, id_of(plan, "Quarter 1"), 10, 12)
  expect final_table(plan) == [2, 5, 3, 7, 1, 6, 4, 8]
}

test "a drawn match holds up only what comes after it" {
  var plan = Format.knockout.plan()
  for id in plan.in_order() { set_score(edit plan, id, 12, 10) }
  set_score(edit plan, id_of(plan, "Semi-final 1"), 11, 11)
  expect final_table(plan) == [none, none, none, none, 2, 6, 4, 8]
  expect run(plan).riders.get(:place(id_of(plan, "Semi-final 2"), 0)) == 5
}

// Follows one team by itself, to the rank that it ends at.
fn destination(plan: Plan, from: Source) -> Int? {
  match try plan.wires.get(from) {
    :rank(rank) => rank
    :seat(id, seat) => {
      order = try standings.finishing_order(plan.stages[id])
      destination(plan, :place(id, try order.find(seat)))
    }
  }
}

test "once everything is wired and played, each team has the rank that its own wires lead to" (
  seed: u32,
) {
  var plan = random_plan(seed, cut_one_in: none)
  plan.set_stages(played_out(plan, seed))
  table = final_table(plan)
  for team, _ in plan.teams {
    expect table[destination(plan, :team(team)) else panic("every team is ranked")] == team
  }
}

test "playing out keeps the scores that were entered" {
  var plan = Format.knockout.plan()
  set_score(edit plan, 1, 0, 99)
  expect played_out(plan, 7)[1].scores[stage.only_game] == Score { home: 0, away: 99 }
  expect without_scores(plan) == Format.knockout.plan().stages
}

// Plays a whole plan by its teams and not its seats, remembering the last result of each two. It
// returns the team at each rank, with its games, and its goals for and against.
fn played_by_teams(plan: Plan) -> Map<Int, (TeamId, Int, Int, Int)> {
  feeders = plan.feeders()
  var riders = Map.of(plan.teams.keys(), id => (Source.team(id), id))
  var latest = Map<(TeamId, TeamId), stage.Goals>(), log = List<(TeamId, Int, Int)>()
  for id in plan.in_order() {
    teams = plan.seats(id).map(seat => riders[feeders[seat]])
    var sheet = copy plan.stages[id]
    for game in sheet.pairings() {
      (home, away) = (teams[game.home], teams[game.away])
      if carried_from(plan, id, game.home, game.away) is none {
        score = sheet.scores[game]
        latest[(home, away)] = score.home
        latest[(away, home)] = score.away
        log.push((home, Int(score.home), Int(score.away)))
        log.push((away, Int(score.away), Int(score.home)))
      } else {
        expect not sheet.scores.has(game)
        sheet.score(game, Score { home: latest[(home, away)], away: latest[(away, home)] })
      }
    }

    for place, line in standings.standings(sheet) { riders[:place(id, place)] = teams[line.seat] }
  }

  Map.of_pairs(List.filled_by(plan.teams.size, rank => {
    team = riders[feeders[:rank(rank)]]
    games = log.filter(it => it.0 == team)
    (Int(rank), (team, Int(games.size), games.sum(it => it.1), games.sum(it => it.2)))
  }))
}

test "carried results agree with remembering what each two teams last played" (seed: u32) {
  var plan = each(random_carrying_plan(seed, cut_one_in: none), Format.main_round.plan())
  plan.set_stages(played_out(plan, seed))
  trial = run(plan)
  for rank, expected in played_by_teams(plan) {
    team = trial.table[rank]
    lines = trial.lines_of(plan, team)
    (scored, conceded) = (lines.sum(it => it.scored), lines.sum(it => it.conceded))
    expect (team, lines.sum(it => it.played), scored, conceded) == expected
  }
}
