// Gathers what all the checks find, in the form that an organizer would want to hear it.
import ./clashes { court_clashes, overlap }
import ./leftovers { carried_games_are_bare }
import ./loose_ends { is_unfilled, is_wired }
import ./names
import ./outlook { games_along, is_route }
import ./plan { Plan, Source, StageId, Target, TeamId }
import ./rematches { could_meet, joins, play_each_other, would_be_early }
import ./rest { is_rest_on, is_short_break, is_short_wire, is_spaced }
import ./settings { Settings }
import ./stage { Pairing }
import ./timetable { Game, is_game }
import ./verdict

part findings_claims

pub type Finding =
  | unseated(List<TeamId>)
  | dangling(stage: StageId, places: List<Int>)
  | empty_seats(stage: StageId, count: Int)
  | empty_ranks(List<Int>)
  | few_games(teams: List<TeamId>, fewest: Int)
  | rematch(stage: StageId, groups: List<StageId>)
  | short_wire(from: Source, minutes: Int)
  | short_break(rest.Break)
  | clash(Game, Game)
  | untimed(List<Game>)
  | shared_name(List<StageId>)

pub data Report {
  paths: List<Finding>,
  games: List<Finding>,
  rematches: List<Finding>,
  times: List<Finding>,
  names: List<Finding>,
}

pub fn Report.all(self) -> List<Finding> { @paths + @games + @rematches + @times + @names }

pub fn Report.count(self) -> Int {
  claim result == @paths.size + @games.size + @rematches.size + @times.size + @names.size

  @all().size
}

// The page says "Nothing to fix" for `ready`.
pub type Verdict = to_fix(count: Int) | rest_unchecked | ready

pub fn Report.verdict_on(self, plan: Plan) -> Verdict {
  claim match result {
    :to_fix(count) => count == @count() and count > 0
    :rest_unchecked => @count() == 0 and not is_timed(plan)
    :ready => @count() == 0 and is_timed(plan)
  }

  count = @count()
  if count > 0 {
    :to_fix(count)
  } else if timetable.has_times(plan) {
    :ready
  } else {
    :rest_unchecked
  }
}

// An organizer who's told that she's done has no game without a time, and no break unchecked.
pub proof fn ready_can_be_trusted(plan: Plan, settings: Settings) {
  require report(plan, settings).verdict_on(plan) == :ready
  require carried_games_are_bare(plan)  // Every tournament keeps this rule.
  claim verdict.everyone_is_rested(plan, settings) and verdict.no_court_is_shared(plan, settings)
  claim verdict.everyone_plays_enough(plan, settings) and verdict.no_rematch_is_early(plan)
  claim verdict.no_name_is_shared(plan)
}

pub fn report(plan: Plan, settings: Settings) -> Report {
  claim lists_loose_ends(plan, result.paths)
  claim result.paths.is_empty() == is_wired(plan)
  claim lists_short_teams(plan, settings, result.games)
  claim lists_rematches(plan, true, result.rematches)
  claim lists_bad_times(plan, settings, result.times)
  claim lists_shared_names(plan, result.names)

  // What the page promises when a check has found nothing.
  claim if result.paths.is_empty() and result.games.is_empty() {
    verdict.everyone_plays_enough(plan, settings)
  } by {
    no_short_teams(plan, settings)
  }

  claim if result.rematches.is_empty() { verdict.no_rematch_is_early(plan) } by {
    no_early_rematches(plan)
  }

  claim if result.times.is_empty() and is_timed(plan) {
    verdict.everyone_is_rested(plan, settings)
      and if carried_games_are_bare(plan) { verdict.no_court_is_shared(plan, settings) }
  } by {
    no_bad_times(plan, settings)
  }

  Report {
    paths: paths(plan),
    games: games(plan, settings),
    rematches: rematches_where(plan, is_early: true),
    times: times(plan, settings),
    names: shared_names(plan),
  }
}

fn paths(plan: Plan) -> List<Finding> {
  claim lists_loose_ends(plan, result)
  claim result.is_empty() == is_wired(plan)

  findings_on_sources(plan) + findings_on_targets(plan)
}

// The teams and places that lead nowhere, gathered into one finding for the teams and one a stage.
fn findings_on_sources(plan: Plan) -> List<Finding> {
  claim lists_loose_ends(plan, result)
  claim result.is_empty()
    == every from: Source { plan.wires.has(from) or not plan.has_source(from) }

  var teams = List<TeamId>(), places = Map<StageId, List<Int>>()
  loose = loose_ends.dangling(plan)
  for at, from in loose {
    invariant (at == 0) == (teams.size == 0 and places.size == 0)
    invariant every id: TeamId { teams.has(id) == loose[..at].has(:team(id)) }
    invariant every id: StageId, index: Int {
      (places.get(id) is some(indexes) and indexes.has(index)) == loose[..at].has(:place(id, index))
    }

    match from {
      :team(id) => teams.push(id)
      :place(id, index) => places.get_or_insert(id, []).push(index)
    }
  }

  var found = places.map((id, indexes) => Finding.dangling(id, indexes))
  if not teams.is_empty() { found.insert(0, :unseated(teams)) }
  found
}

// The seats and ranks that nothing leads to, as one finding a stage and one for the ranks.
fn findings_on_targets(plan: Plan) -> List<Finding> {
  claim every finding in result { finding is :empty_seats(_, _) | :empty_ranks(_) }
  claim result.is_empty() == every to: Target { not is_unfilled(plan, to) }

  var seats = Map<StageId, Int>(), ranks = List<Int>()
  for at, to in loose_ends.unfilled(plan) {
    invariant (at == 0) == (seats.size == 0 and ranks.size == 0)

    match to {
      :seat(id, _) => seats.increment(id)
      :rank(index) => ranks.push(index)
    }
  }

  var found = seats.map((id, count) => Finding.empty_seats(id, count))
  if not ranks.is_empty() { found.push(:empty_ranks(ranks)) }
  found
}

// A route that stops at a loose end isn't short of games yet, just of wires.
fn games(plan: Plan, settings: Settings) -> List<Finding> {
  claim lists_short_teams(plan, settings, result)

  outlooks = outlook.outlooks(plan)
  var short = Map<Int, List<TeamId>>()
  for id, _ in plan.teams {
    invariant every fewest, teams in short {
      fewest < settings.games_wanted
        and not teams.is_empty()
        and every team in teams { plan.teams.has(team) and is_fewest(plan, team, fewest) }
    }

    invariant every team, _ in plan.teams {
      _rest.has(team)
        or (any _, teams in short { teams.has(team) })
        or gets_at_least(plan, team, settings.games_wanted)
    }

    route = outlooks[:team(id)].shortest_finished else continue
    prove is_fewest(plan, id, route.games)
    if route.games < settings.games_wanted { short.get_or_insert(route.games, []).push(id) }
  }

  short.keys().sorted().map(fewest => Finding.few_games(short[fewest], fewest))
}

pub fn rematches_where(plan: Plan, is_early: Bool) -> List<Finding> {
  claim lists_rematches(plan, is_early, result)

  var groups = Map<StageId, List<StageId>>()
  all = rematches.rematches(plan)
  for at, found in all {
    invariant every stage: StageId, group: StageId {
      (groups.get(stage) is some(named) and named.has(group))
        == all[..at].has(rematches.Rematch { group, stage, is_early })
    }

    if found.is_early == is_early { groups.get_or_insert(found.stage, []).push(found.group) }
  }

  listed = plan.in_order().filter_map(stage => Finding.rematch(stage, try groups.get(stage)))
  prove every it in all {
    if it.is_early == is_early { names_rematch(listed, it.group, it.stage) }
  } by {
    prove all.has(rematches.Rematch { group: it.group, stage: it.stage, is_early })
  }

  listed
}

// Times are optional, but once some games have them, the rest need them too.
fn times(plan: Plan, settings: Settings) -> List<Finding> {
  claim lists_bad_times(plan, settings, result)

  if not timetable.has_times(plan) { return [] }

  var found = rest.short_wires(plan, settings).map(from => {
    Finding.short_wire(
      from,
      rest.on_wire(plan, settings, from) else panic("a short wire has times"),
    )
  })

  found.extend(rest.short_breaks(plan, settings).map(it => Finding.short_break(it)))
  overlaps = court_clashes(plan, settings).map(((a, b)) => Finding.clash(a, b))
  found.extend(overlaps)
  untimed = timetable.games(plan).filter(game => game.booking(plan) is none)
  if not untimed.is_empty() { found.push(:untimed(untimed)) }
  prove if not overlaps.is_empty() { found.has(overlaps[0]) and overlaps[0] is :clash(_, _) }
  found
}

fn shared_names(plan: Plan) -> List<Finding> {
  claim lists_shared_names(plan, result)

  var named = Map<Text, List<StageId>>()
  for id, stage in plan.stages {
    invariant every name, ids in named {
      every card in ids {
        plan.stages.has(card) and names.as_shown(plan.stages[card].name) == name
      }
    }

    invariant every card, it in plan.stages {
      _rest.has(card) or (named.get(names.as_shown(it.name)) is some(ids) and ids.has(card))
    }

    named.get_or_insert(names.as_shown(stage.name), []).push(id)
  }

  found = named.values().filter(ids => ids.size > 1).map(ids => Finding.shared_name(ids))
  prove every _, ids in named { ids.size < 2 or found.has(:shared_name(ids)) }
  found
}
