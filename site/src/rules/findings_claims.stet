// What the claims on a report mean, and then the lemmas that lead from them to the verdict.
part of findings

// Just the teams and places that lead nowhere are named.
spec fn lists_loose_ends(plan: Plan, found: [Finding]) -> Bool {
  every from: Source {
    found.any(finding => names_source(finding, from))
      == (plan.has_source(from) and not plan.wires.has(from))
  }
}

spec fn names_source(finding: Finding, from: Source) -> Bool {
  match (finding, from) {
    (:unseated(teams), :team(id)) => teams.has(id)
    (:dangling(stage, places), :place(id, index)) => stage == id and places.has(index)
    else => false
  }
}

// A team that's listed could really finish with that few games, and no fewer. One that isn't listed
// can't finish with too few.
spec fn lists_short_teams(plan: Plan, settings: Settings, found: [Finding]) -> Bool {
  (every finding in found {
    finding is :few_games(teams, fewest)
      and fewest < settings.games_wanted
      and not teams.is_empty()
      and every id in teams { plan.teams.has(id) and is_fewest(plan, id, fewest) }
  })
    and every id, _ in plan.teams {
      found.any(finding => finding is :few_games(teams, _) and teams.has(id))
        or gets_at_least(plan, id, settings.games_wanted)
    }
}

// The team plays this many games on every route that brings it to the final ranking.
spec fn gets_at_least(plan: Plan, team: TeamId, games: Int) -> Bool {
  every steps: List<Source> {
    if is_route(plan, :team(team), steps)
        and plan.wires.get(steps[steps.size - 1]) is some(:rank(_)) {
      games_along(plan, steps) >= games
    }
  }
}

spec fn is_fewest(plan: Plan, team: TeamId, games: Int) -> Bool {
  gets_at_least(plan, team, games) and not gets_at_least(plan, team, games + 1)
}

// Of the rematches that are early, or of those that aren't, all are named, and none of the other
// kind.
spec fn lists_rematches(plan: Plan, is_early: Bool, found: [Finding]) -> Bool {
  every group, rivals in plan.stages {
    every stage, _ in plan.stages {
      is_named = names_rematch(found, group, stage)
      if would_be_early(plan, group, stage) != is_early {
        not is_named
      } else {
        is_named or rivals.size == 2 or not could_meet(plan, group, stage)
      }
    }
  }
}

spec fn names_rematch(found: [Finding], group: StageId, stage: StageId) -> Bool {
  found.any(it => it is :rematch(at, groups) and at == stage and groups.has(group))
}

// Each finding is true, and once any game has a time, none is left out. A game that overlaps two
// others may be listed with just one of them.
spec fn lists_bad_times(plan: Plan, settings: Settings, found: [Finding]) -> Bool {
  if not is_timed(plan) { return found.is_empty() }

  (every finding in found { is_bad_time(plan, settings, finding) })
    and (every from: Source {
      if is_short_wire(plan, settings, from) {
        found.any(it => it is :short_wire(wire, _) and wire == from)
      }
    })
    and (every id, stage in plan.stages {
      every seat in 0..stage.size {
        is_spaced(stage, seat, settings.game_minutes + settings.rest_minutes)
          or found.any(it => it is :short_break(short) and short.stage == id and short.seat == seat)
      }
    })
    and (every a: Game, b: Game {
      if a != b and overlap(plan, settings, a, b) { found.any(it => it is :clash(_, _)) }
    })
    and every game: Game {
      if lacks_time(plan, game) { found.any(it => it is :untimed(games) and games.has(game)) }
    }
}

spec fn is_bad_time(plan: Plan, settings: Settings, finding: Finding) -> Bool {
  match finding {
    :short_wire(from, minutes) =>
      minutes < settings.rest_minutes and is_rest_on(plan, settings, from, minutes)
    :short_break(short) => is_short_break(plan, settings, short)
    :clash(first, second) => overlap(plan, settings, first, second)
    :untimed(games) => not games.is_empty() and every game in games { lacks_time(plan, game) }
    else => false
  }
}

spec fn is_timed(plan: Plan) -> Bool {
  any _, stage in plan.stages { stage.bookings.size > 0 }
}

spec fn lacks_time(plan: Plan, game: Game) -> Bool {
  is_game(plan, game) and not plan.stages[game.stage].bookings.has(game.pairing)
}

// Two cards are in one finding just when they have the same name.
spec fn lists_shared_names(plan: Plan, found: [Finding]) -> Bool {
  every a, first in plan.stages {
    every b, second in plan.stages {
      a == b
        or names.are_same(first.name, second.name)
          == found.any(it => it is :shared_name(ids) and ids.has(a) and ids.has(b))
    }
  }
}

proof fn no_short_teams(plan: Plan, settings: Settings) {
  require is_wired(plan) and lists_short_teams(plan, settings, [])
  claim verdict.everyone_plays_enough(plan, settings)

  prove every team, _ in plan.teams {
    every steps: List<Source> {
      if is_route(plan, :team(team), steps) {
        plan.wires.get(steps[steps.size - 1]) is some(:rank(_))
      }
    }
  } by {
    outlook.nobody_is_stranded(plan, :team(team), steps)
  }
}

proof fn no_early_rematches(plan: Plan) {
  require lists_rematches(plan, true, [])
  claim verdict.no_rematch_is_early(plan)

  prove every group, rivals in plan.stages {
    every id, _ in plan.stages {
      if rivals.size > 2 and could_meet(plan, group, id) { verdict.is_late(plan, group, id) }
    }
  } by {
    late_unless_early(plan, group, id)
  }
}

proof fn late_unless_early(plan: Plan, group: StageId, id: StageId) {
  require plan.stages.has(group) and plan.stages.has(id) and plan.stages[group].size > 2
  require not would_be_early(plan, group, id)
  claim verdict.is_late(plan, group, id)

  prove every a: Source, b: Source {
    if a != b and joins(plan, a, group, id) and joins(plan, b, group, id) {
      not play_each_other(plan, a, b)
    }
  } by {
    rematches.straight_rivals_carry(plan, group, id, a, b)
  }
}

proof fn no_bad_times(plan: Plan, settings: Settings) {
  require is_timed(plan) and lists_bad_times(plan, settings, [])
  claim verdict.everyone_is_rested(plan, settings)
  claim if carried_games_are_bare(plan) { verdict.no_court_is_shared(plan, settings) }

  prove every id, _ in plan.stages {
    every pairing: Pairing { not lacks_time(plan, Game { stage: id, pairing }) }
  }

  prove every _, stage in plan.stages {
    every game, _ in stage.bookings {
      is_spaced(stage, game.home, settings.game_minutes + settings.rest_minutes)
        and is_spaced(stage, game.away, settings.game_minutes + settings.rest_minutes)
    }
  }

  prove every from, _ in plan.wires { not is_short_wire(plan, settings, from) }
  prove every first_id, first in plan.stages {
    every second_id, second in plan.stages {
      every a, _ in first.bookings {
        every b, _ in second.bookings {
          (first_id, a) == (second_id, b)
            or not overlap(
              plan,
              settings,
              Game { stage: first_id, pairing: a },
              Game { stage: second_id, pairing: b },
            )
        }
      }
    }
  }
}
