// What "Nothing to fix" promises, said from the teams' side. findings.stet claims it. The times are
// stated without the helpers that the checks and their claims use, so a slip in one would show. All
// that they share is what carrying means.
import ./carrying { is_carried }
import ./idle_groups { has_games, last_played }
import ./names
import ./outlook { games_along, is_route }
import ./plan { Plan, Source, StageId }
import ./rematches { could_meet, joins, play_each_other }
import ./settings { Settings }
import ./stage { Pairing, Stage }

// Whatever the results, each team gets enough games and then a final place.
pub spec fn everyone_plays_enough(plan: Plan, settings: Settings) -> Bool {
  every team, _ in plan.teams {
    every steps: List<Source> {
      if is_route(plan, :team(team), steps) {
        games_along(plan, steps) >= settings.games_wanted
          and plan.wires.get(steps[steps.size - 1]) is some(:rank(_))
      }
    }
  }
}

// Rivals can only meet again where nobody plays on, and never straight from their group.
pub spec fn no_rematch_is_early(plan: Plan) -> Bool {
  every group, rivals in plan.stages {
    every id, _ in plan.stages {
      if rivals.size > 2 and could_meet(plan, group, id) { is_late(plan, group, id) }
    }
  }
}

pub spec fn is_late(plan: Plan, group: StageId, id: StageId) -> Bool {
  every from, to in plan.wires {
    (if from is :place(of, _) and last_played(plan, of) == id and to is :seat(next, _) {
      not has_games(plan, next)
    })
      and every other, _ in plan.wires {
        if other != from and joins(plan, from, group, id) and joins(plan, other, group, id) {
          not play_each_other(plan, from, other)
        }
      }
  }
}

// Every game that's played has a time. A team has its whole break between any two of its games in a
// group, and between any game of the stage where it last played and any of its games in the next.
pub spec fn everyone_is_rested(plan: Plan, settings: Settings) -> Bool {
  (every id, stage in plan.stages {
    every game: Pairing {
      if game.away < stage.size and not is_carried(plan, id, game.home, game.away) {
        stage.bookings.has(game)
      }
    }
  })
    and (every _, stage in plan.stages { rests_within(stage, settings) })
    and every from, to in plan.wires {
      if from is :place(before, _) and to is :seat(after, seat) {
        every _, played in plan.stages[last_played(plan, before)].bookings {
          every game, next in plan.stages[after].bookings {
            if game.home == seat or game.away == seat {
              next.start - (played.start + settings.game_minutes) >= settings.rest_minutes
            }
          }
        }
      }
    }
}

spec fn rests_within(stage: Stage, settings: Settings) -> Bool {
  every a, played in stage.bookings {
    every b, next in stage.bookings {
      shares_a_team = a.home == b.home or a.home == b.away or a.away == b.home or a.away == b.away
      if a != b and shares_a_team and played.start <= next.start {
        next.start - (played.start + settings.game_minutes) >= settings.rest_minutes
      }
    }
  }
}

// A game is over before the next one on its court starts.
pub spec fn no_court_is_shared(plan: Plan, settings: Settings) -> Bool {
  every first_id, first in plan.stages {
    every second_id, second in plan.stages {
      every a, played in first.bookings {
        every b, next in second.bookings {
          if (first_id, a) != (second_id, b)
              and played.court == next.court
              and played.start <= next.start {
            played.start + settings.game_minutes <= next.start
          }
        }
      }
    }
  }
}

// A name in the timetable means just one card.
pub spec fn no_name_is_shared(plan: Plan) -> Bool {
  every a, first in plan.stages {
    every b, second in plan.stages { a == b or not names.are_same(first.name, second.name) }
  }
}
