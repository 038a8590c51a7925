// Gathers what all the checks find, in the form that an organizer would want to hear it.
import ./loose_ends
import ./outlook
import ./plan { Plan, Source, StageId, TeamId }
import ./rematches
import ./rest
import ./settings { Settings }
import ./timetable { Game }

pub type Finding =
  | unseated(List<TeamId>)
  | dangling(stage: StageId, places: List<Int>)
  | empty_seats(stage: StageId, count: Int)
  | empty_ranks(List<Int>)
  | few_games(teams: List<TeamId>, fewest: Int)
  | rematch(stage: StageId, groups: List<StageId>)
  | short_wire(from: Source, minutes: Int)
  | short_break(rest.Break)
  | clash(Game, Game)
  | untimed(List<Game>)

pub data Report {
  paths: List<Finding>,
  games: List<Finding>,
  rematches: List<Finding>,
  times: List<Finding>,
}

pub fn Report.all(self) -> List<Finding> { @paths + @games + @rematches + @times }
pub fn Report.count(self) -> Int { @all().size }

pub fn report(plan: Plan, settings: Settings) -> Report {
  Report {
    paths: paths(plan),
    games: games(plan, settings),
    rematches: rematches_where(plan, is_early: true),
    times: times(plan, settings),
  }
}

fn paths(plan: Plan) -> List<Finding> {
  // If nothing is found, every team, place, winner and loser has its wire.
  claim if result.is_empty() {
    every from: Source { plan.wires.has(from) or not plan.has_source(from) }
  }

  var teams = List<TeamId>(), places = Map<StageId, List<Int>>()
  dangling = loose_ends.dangling(plan)
  for at, from in dangling {
    invariant at == 0 or teams.size > 0 or places.size > 0

    match from {
      :team(id) => teams.push(id)
      :place(id, index) => places.get_or_insert(id, []).push(index)
    }
  }

  var found = places.map((id, indexes) => Finding.dangling(id, indexes))
  if not teams.is_empty() { found.insert(0, :unseated(teams)) }
  found + unfilled(plan)
}

fn unfilled(plan: Plan) -> List<Finding> {
  var seats = Map<StageId, Int>(), ranks = List<Int>()
  for to in loose_ends.unfilled(plan) {
    match to {
      :seat(id, _) => seats.increment(id)
      :rank(index) => ranks.push(index)
    }
  }

  var found = seats.map((id, count) => Finding.empty_seats(id, count))
  if not ranks.is_empty() { found.push(:empty_ranks(ranks)) }
  found
}

// A team whose shortest route stops at a loose end isn't short of games yet, just of wires.
fn games(plan: Plan, settings: Settings) -> List<Finding> {
  outlooks = outlook.outlooks(plan)
  var short = Map<Int, List<TeamId>>()
  for id, _ in plan.teams {
    route = outlooks[:team(id)].shortest
    is_finished = plan.wires.has(route.steps[route.steps.size - 1])
    if is_finished and route.games < settings.games_wanted {
      short.get_or_insert(route.games, []).push(id)
    }
  }

  short.keys().sorted().map(fewest => Finding.few_games(short[fewest], fewest))
}

pub fn rematches_where(plan: Plan, is_early: Bool) -> List<Finding> {
  var groups = Map<StageId, List<StageId>>()
  for found in rematches.rematches(plan) {
    if found.is_early == is_early { groups.get_or_insert(found.stage, []).push(found.group) }
  }

  plan.in_order().filter_map(stage => Finding.rematch(stage, try groups.get(stage)))
}

// Times are optional, but once some games have them, the rest need them too.
fn times(plan: Plan, settings: Settings) -> List<Finding> {
  if not timetable.has_times(plan) { return [] }

  var found = rest.short_wires(plan, settings).map(from => {
    Finding.short_wire(
      from,
      rest.on_wire(plan, settings, from) else panic("a short wire has times"),
    )
  })

  found.extend(rest.short_breaks(plan, settings).map(it => Finding.short_break(it)))
  found.extend(timetable.court_clashes(plan, settings).map(((a, b)) => Finding.clash(a, b)))
  untimed = timetable.games(plan).filter(game => game.booking(plan) is none)
  if not untimed.is_empty() { found.push(:untimed(untimed)) }
  found
}
