// Gathers what all the checks find, in the form that an organizer would want to hear it.
import ./loose_ends { is_unfilled, is_wired }
import ./outlook { games_along, is_route }
import ./plan { Plan, Source, StageId, Target, TeamId }
import ./rematches { could_meet, would_be_early }
import ./rest { is_rest_on, is_short_break, is_short_wire, is_spaced }
import ./settings { Settings }
import ./stage { Pairing }
import ./timetable { Game, is_game, overlap }
import ./verdict

pub type Finding =
  | unseated(List<TeamId>)
  | dangling(stage: StageId, places: List<Int>)
  | empty_seats(stage: StageId, count: Int)
  | empty_ranks(List<Int>)
  | few_games(teams: List<TeamId>, fewest: Int)
  | rematch(stage: StageId, groups: List<StageId>)
  | short_wire(from: Source, minutes: Int)
  | short_break(rest.Break)
  | clash(Game, Game)
  | untimed(List<Game>)

pub data Report {
  paths: List<Finding>,
  games: List<Finding>,
  rematches: List<Finding>,
  times: List<Finding>,
}

pub fn Report.all(self) -> List<Finding> { @paths + @games + @rematches + @times }

// The page says "Nothing to fix" when this is 0.
pub fn Report.count(self) -> Int {
  claim result == @paths.size + @games.size + @rematches.size + @times.size

  @all().size
}

pub fn report(plan: Plan, settings: Settings) -> Report {
  claim lists_loose_ends(plan, result.paths)
  claim result.paths.is_empty() == is_wired(plan)
  claim lists_short_teams(plan, settings, result.games)
  claim lists_rematches(plan, true, result.rematches)
  claim lists_bad_times(plan, settings, result.times)

  // What the page promises when a check has found nothing.
  claim if result.paths.is_empty() and result.games.is_empty() {
    verdict.everyone_plays_enough(plan, settings)
  } by {
    no_short_teams(plan, settings)
  }

  claim if result.rematches.is_empty() { verdict.no_rematch_is_early(plan) } by {
    no_early_rematches(plan)
  }

  claim if result.times.is_empty() and is_timed(plan) {
    verdict.everyone_is_rested(plan, settings) and verdict.no_court_is_shared(plan, settings)
  } by {
    no_bad_times(plan, settings)
  }

  Report {
    paths: paths(plan),
    games: games(plan, settings),
    rematches: rematches_where(plan, is_early: true),
    times: times(plan, settings),
  }
}

// Just the teams and places that lead nowhere are named.
spec fn lists_loose_ends(plan: Plan, found: [Finding]) -> Bool {
  every from: Source {
    found.any(finding => names_source(finding, from))
      == (plan.has_source(from) and not plan.wires.has(from))
  }
}

spec fn names_source(finding: Finding, from: Source) -> Bool {
  match (finding, from) {
    (:unseated(teams), :team(id)) => teams.has(id)
    (:dangling(stage, places), :place(id, index)) => stage == id and places.has(index)
    else => false
  }
}

fn paths(plan: Plan) -> List<Finding> {
  claim lists_loose_ends(plan, result)
  claim result.is_empty() == is_wired(plan)

  dangling(plan) + unfilled(plan)
}

fn dangling(plan: Plan) -> List<Finding> {
  claim lists_loose_ends(plan, result)
  claim result.is_empty()
    == every from: Source { plan.wires.has(from) or not plan.has_source(from) }

  var teams = List<TeamId>(), places = Map<StageId, List<Int>>()
  loose = loose_ends.dangling(plan)
  for at, from in loose {
    invariant (at == 0) == (teams.size == 0 and places.size == 0)
    invariant every id: TeamId { teams.has(id) == loose[..at].has(:team(id)) }
    invariant every id: StageId, index: Int {
      (places.get(id) is some(indexes) and indexes.has(index)) == loose[..at].has(:place(id, index))
    }

    match from {
      :team(id) => teams.push(id)
      :place(id, index) => places.get_or_insert(id, []).push(index)
    }
  }

  var found = places.map((id, indexes) => Finding.dangling(id, indexes))
  if not teams.is_empty() { found.insert(0, :unseated(teams)) }
  found
}

fn unfilled(plan: Plan) -> List<Finding> {
  claim every finding in result { finding is :empty_seats(_, _) | :empty_ranks(_) }
  claim result.is_empty() == every to: Target { not is_unfilled(plan, to) }

  var seats = Map<StageId, Int>(), ranks = List<Int>()
  for at, to in loose_ends.unfilled(plan) {
    invariant (at == 0) == (seats.size == 0 and ranks.size == 0)

    match to {
      :seat(id, _) => seats.increment(id)
      :rank(index) => ranks.push(index)
    }
  }

  var found = seats.map((id, count) => Finding.empty_seats(id, count))
  if not ranks.is_empty() { found.push(:empty_ranks(ranks)) }
  found
}

// A team that's listed could really play that few games, and no fewer. One that isn't listed gets
// enough games whatever the results, unless it could get stuck.
spec fn lists_short_teams(plan: Plan, settings: Settings, found: [Finding]) -> Bool {
  (every finding in found {
    finding is :few_games(teams, fewest)
      and fewest < settings.games_wanted
      and not teams.is_empty()
      and every id in teams { plan.teams.has(id) and is_fewest(plan, id, fewest) }
  })
    and every id, _ in plan.teams {
      found.any(finding => finding is :few_games(teams, _) and teams.has(id))
        or gets_at_least(plan, id, settings.games_wanted)
        or could_get_stuck(plan, id)
    }
}

spec fn gets_at_least(plan: Plan, team: TeamId, games: Int) -> Bool {
  every steps: List<Source> {
    if is_route(plan, :team(team), steps) { games_along(plan, steps) >= games }
  }
}

spec fn is_fewest(plan: Plan, team: TeamId, games: Int) -> Bool {
  gets_at_least(plan, team, games) and not gets_at_least(plan, team, games + 1)
}

spec fn could_get_stuck(plan: Plan, team: TeamId) -> Bool {
  any steps: List<Source> {
    is_route(plan, :team(team), steps) and not plan.wires.has(steps[steps.size - 1])
  }
}

// A team whose shortest route stops at a loose end isn't short of games yet, just of wires.
fn games(plan: Plan, settings: Settings) -> List<Finding> {
  claim lists_short_teams(plan, settings, result)

  outlooks = outlook.outlooks(plan)
  var short = Map<Int, List<TeamId>>()
  for id, _ in plan.teams {
    invariant every fewest, teams in short {
      fewest < settings.games_wanted
        and not teams.is_empty()
        and every team in teams { plan.teams.has(team) and is_fewest(plan, team, fewest) }
    }

    invariant every team, _ in plan.teams {
      _rest.has(team)
        or (any _, teams in short { teams.has(team) })
        or gets_at_least(plan, team, settings.games_wanted)
        or could_get_stuck(plan, team)
    }

    route = outlooks[:team(id)].shortest
    prove is_fewest(plan, id, route.games)
    is_finished = plan.wires.has(route.steps[route.steps.size - 1])
    if is_finished and route.games < settings.games_wanted {
      short.get_or_insert(route.games, []).push(id)
    }
  }

  short.keys().sorted().map(fewest => Finding.few_games(short[fewest], fewest))
}

// Of the rematches that are early, or of those that aren't, all are named, and none of the other
// kind.
spec fn lists_rematches(plan: Plan, is_early: Bool, found: [Finding]) -> Bool {
  every group, rivals in plan.stages {
    every stage, _ in plan.stages {
      is_named = names_rematch(found, group, stage)
      if would_be_early(plan, group, stage) != is_early {
        not is_named
      } else {
        is_named or rivals.size == 2 or not could_meet(plan, group, stage)
      }
    }
  }
}

spec fn names_rematch(found: [Finding], group: StageId, stage: StageId) -> Bool {
  found.any(it => it is :rematch(at, groups) and at == stage and groups.has(group))
}

pub fn rematches_where(plan: Plan, is_early: Bool) -> List<Finding> {
  claim lists_rematches(plan, is_early, result)

  var groups = Map<StageId, List<StageId>>()
  all = rematches.rematches(plan)
  for at, found in all {
    invariant every stage: StageId, group: StageId {
      (groups.get(stage) is some(named) and named.has(group))
        == all[..at].has(rematches.Rematch { group, stage, is_early })
    }

    if found.is_early == is_early { groups.get_or_insert(found.stage, []).push(found.group) }
  }

  listed = plan.in_order().filter_map(stage => Finding.rematch(stage, try groups.get(stage)))
  prove every it in all {
    if it.is_early == is_early { names_rematch(listed, it.group, it.stage) }
  } by {
    prove all.has(rematches.Rematch { group: it.group, stage: it.stage, is_early })
    prove listed.has(:rematch(it.stage, groups[it.stage]))
  }

  listed
}

// Each finding is true, and once any game has a time, none is left out. A game that overlaps two
// others may be listed with just one of them.
spec fn lists_bad_times(plan: Plan, settings: Settings, found: [Finding]) -> Bool {
  if not is_timed(plan) { return found.is_empty() }

  (every finding in found { is_bad_time(plan, settings, finding) })
    and (every from: Source {
      if is_short_wire(plan, settings, from) {
        found.any(it => it is :short_wire(wire, _) and wire == from)
      }
    })
    and (every id, stage in plan.stages {
      every seat in 0..stage.size {
        is_spaced(stage, seat, settings.game_minutes + settings.rest_minutes)
          or found.any(it => it is :short_break(short) and short.stage == id and short.seat == seat)
      }
    })
    and (every a: Game, b: Game {
      if a != b and overlap(plan, settings, a, b) { found.any(it => it is :clash(_, _)) }
    })
    and every game: Game {
      if lacks_time(plan, game) { found.any(it => it is :untimed(games) and games.has(game)) }
    }
}

spec fn is_bad_time(plan: Plan, settings: Settings, finding: Finding) -> Bool {
  match finding {
    :short_wire(from, minutes) =>
      minutes < settings.rest_minutes and is_rest_on(plan, settings, from, minutes)
    :short_break(short) => is_short_break(plan, settings, short)
    :clash(first, second) => overlap(plan, settings, first, second)
    :untimed(games) => not games.is_empty() and every game in games { lacks_time(plan, game) }
    else => false
  }
}

spec fn is_timed(plan: Plan) -> Bool {
  any _, stage in plan.stages { stage.bookings.size > 0 }
}

spec fn lacks_time(plan: Plan, game: Game) -> Bool {
  is_game(plan, game) and not plan.stages[game.stage].bookings.has(game.pairing)
}

// Times are optional, but once some games have them, the rest need them too.
fn times(plan: Plan, settings: Settings) -> List<Finding> {
  claim lists_bad_times(plan, settings, result)

  if not timetable.has_times(plan) { return [] }

  var found = rest.short_wires(plan, settings).map(from => {
    Finding.short_wire(
      from,
      rest.on_wire(plan, settings, from) else panic("a short wire has times"),
    )
  })

  found.extend(rest.short_breaks(plan, settings).map(it => Finding.short_break(it)))
  clashes = timetable.court_clashes(plan, settings).map(((a, b)) => Finding.clash(a, b))
  found.extend(clashes)
  untimed = timetable.games(plan).filter(game => game.booking(plan) is none)
  if not untimed.is_empty() { found.push(:untimed(untimed)) }
  prove if not clashes.is_empty() { found.has(clashes[0]) and clashes[0] is :clash(_, _) }
  found
}

proof fn no_short_teams(plan: Plan, settings: Settings) {
  require is_wired(plan) and lists_short_teams(plan, settings, [])
  claim verdict.everyone_plays_enough(plan, settings)

  prove every team, _ in plan.teams {
    every steps: List<Source> {
      if is_route(plan, :team(team), steps) {
        plan.wires.get(steps[steps.size - 1]) is some(:rank(_))
      }
    }
  } by {
    outlook.nobody_is_stranded(plan, :team(team), steps)
  }
}

proof fn no_early_rematches(plan: Plan) {
  require lists_rematches(plan, true, [])
  claim verdict.no_rematch_is_early(plan)
}

proof fn no_bad_times(plan: Plan, settings: Settings) {
  require is_timed(plan) and lists_bad_times(plan, settings, [])
  claim verdict.everyone_is_rested(plan, settings)
  claim verdict.no_court_is_shared(plan, settings)

  prove every id, _ in plan.stages {
    every pairing: Pairing { not lacks_time(plan, Game { stage: id, pairing }) }
  }

  prove every _, stage in plan.stages {
    every game, _ in stage.bookings {
      is_spaced(stage, game.home, settings.game_minutes + settings.rest_minutes)
        and is_spaced(stage, game.away, settings.game_minutes + settings.rest_minutes)
    }
  }

  prove every from, _ in plan.wires { not is_short_wire(plan, settings, from) }
  prove every first_id, first in plan.stages {
    every second_id, second in plan.stages {
      every a, _ in first.bookings {
        every b, _ in second.bookings {
          (first_id, a) == (second_id, b)
            or not overlap(
              plan,
              settings,
              Game { stage: first_id, pairing: a },
              Game { stage: second_id, pairing: b },
            )
        }
      }
    }
  }
}
