// Checks the breaks between a team's games.
import ./hall { Minute }
import ./idle_groups { last_played }
import ./plan { Plan, Source, StageId }
import ./settings { Settings }
import ./stage { Pairing, Stage }

// The least rest that a team could get on the wire from `from`, in minutes. Any team in a group
// could take any place, so this counts from the group's last game, to the first game of the seat
// that the wire fills. If the group has nothing to play, it counts from where its teams last
// played. It's none unless both ends have a time.
pub fn on_wire(plan: Plan, settings: Settings, from: Source) -> Int? {
  claim is_rest_on(plan, settings, from, result)

  :place(from_id, _) = from else return none
  some(:seat(to_id, seat)) = plan.wires.get(from) else return none
  (try first_start(plan.stages[to_id], seat))
    - (try last_start(plan.stages[idle_groups.find_last_played(plan, from_id)]))
    - settings.game_minutes
}

pub spec fn is_rest_on(plan: Plan, settings: Settings, from: Source, minutes: Int?) -> Bool {
  if from is :place(from_id, _) and plan.wires.get(from) is some(:seat(to_id, seat)) {
    is_least_rest(
      plan.stages[last_played(plan, from_id)],
      plan.stages[to_id],
      seat,
      settings,
      minutes,
    )
  } else {
    minutes is none
  }
}

// No game before the wire and game after it have less rest between them, and some two have just
// that.
spec fn is_least_rest(
  before: Stage,
  after: Stage,
  seat: Int,
  settings: Settings,
  minutes: Int?,
) -> Bool {
  (every _, played in before.bookings {
    every game, next in after.bookings {
      if game.home == seat or game.away == seat {
        minutes is some(least) and played.start + settings.game_minutes + least <= next.start
      }
    }
  })
    and if minutes is some(least) {
      any _, played in before.bookings {
        any game, next in after.bookings {
          (game.home == seat or game.away == seat)
            and played.start + settings.game_minutes + least == next.start
        }
      }
    }
}

// The wires on which some team could get less rest than it should.
pub fn short_wires(plan: Plan, settings: Settings) -> List<Source> {
  claim every from: Source { result.has(from) == is_short_wire(plan, settings, from) }

  plan.wires.keys()
    .filter(from => on_wire(plan, settings, from) is some(rest) and rest < settings.rest_minutes)
}

// Some team that travels this wire could get too little rest.
pub spec fn is_short_wire(plan: Plan, settings: Settings, from: Source) -> Bool {
  from is :place(from_id, _)
    and plan.wires.get(from) is some(:seat(to_id, seat))
    and not is_rested(plan.stages[last_played(plan, from_id)], plan.stages[to_id], seat, settings)
}

// Whichever game a team played in the one stage, it has its rest before every game in its new seat.
spec fn is_rested(before: Stage, after: Stage, seat: Int, settings: Settings) -> Bool {
  every _, played in before.bookings {
    every game, next in after.bookings {
      if game.home == seat or game.away == seat {
        played.start + settings.game_minutes + settings.rest_minutes <= next.start
      }
    }
  }
}

pub fn last_start(stage: Stage) -> Minute? {
  claim every _, booking in stage.bookings { result is some(last) and booking.start <= last }
  claim if result is some(last) {
    any _, booking in stage.bookings { booking.start == last }
  }

  stage.bookings.values().map(booking => booking.start).max()
}

pub fn first_start(stage: Stage, seat: Int) -> Minute? {
  claim every game, booking in stage.bookings {
    if game.has(seat) { result is some(first) and first <= booking.start }
  }

  claim if result is some(first) {
    any game, booking in stage.bookings { game.has(seat) and booking.start == first }
  }

  starts(stage, seat).min()
}

fn starts(stage: Stage, seat: Int) -> List<Minute> {
  stage.bookings.filter((game, _) => game.has(seat)).values().map(booking => booking.start)
}

// The shortest break that the team in one seat of a group gets between its games there.
pub data Break { stage: StageId, seat: Int, minutes: Int }

pub fn short_breaks(plan: Plan, settings: Settings) -> List<Break> {
  claim every short in result { is_short_break(plan, settings, short) }
  claim every id, stage in plan.stages {
    every seat in 0..stage.size {
      is_spaced(stage, seat, settings.game_minutes + settings.rest_minutes)
        or result.any(short => short.stage == id and short.seat == seat)
    }
  }

  var found = List<Break>()
  order = plan.in_order()
  for at, id in order {
    invariant every short in found { is_short_break(plan, settings, short) }
    invariant every done in 0..at {
      every seat in 0..plan.stages[order[done]].size {
        is_seen_to(plan, settings, found, order[done], seat)
      }
    }

    stage = plan.stages[id]
    for seat in 0..stage.size {
      invariant every short in found { is_short_break(plan, settings, short) }
      invariant every done in 0..at {
        every other in 0..plan.stages[order[done]].size {
          is_seen_to(plan, settings, found, order[done], other)
        }
      }

      invariant every other in 0..seat { is_seen_to(plan, settings, found, id, other) }

      minutes = (shortest_gap(stage, seat) else continue) - settings.game_minutes
      if minutes < settings.rest_minutes { found.push(Break { stage: id, seat, minutes }) }
    }
  }

  found
}

spec fn is_seen_to(plan: Plan, settings: Settings, found: [Break], id: StageId, seat: Int) -> Bool {
  is_spaced(plan.stages[id], seat, settings.game_minutes + settings.rest_minutes)
    or found.any(short => short.stage == id and short.seat == seat)
}

pub spec fn is_short_break(plan: Plan, settings: Settings, short: Break) -> Bool {
  plan.stages.get(short.stage) is some(stage)
    and short.minutes < settings.rest_minutes
    and is_spaced(stage, short.seat, settings.game_minutes + short.minutes)
    and not is_spaced(stage, short.seat, settings.game_minutes + short.minutes + 1)
}

// Any two games of this seat start at least this many minutes apart.
pub spec fn is_spaced(stage: Stage, seat: Int, minutes: Int) -> Bool {
  every a, first in stage.bookings {
    every b, second in stage.bookings {
      if a != b and (a.home == seat or a.away == seat) and (b.home == seat or b.away == seat) {
        first.start + minutes <= second.start or second.start + minutes <= first.start
      }
    }
  }
}

// The least time from the start of one of this seat's games to the start of another.
fn shortest_gap(stage: Stage, seat: Int) -> Int? {
  claim if result is some(gap) {
    is_spaced(stage, seat, gap) and not is_spaced(stage, seat, gap + 1)
  } else {
    every minutes: Int { is_spaced(stage, seat, minutes) }
  }

  games = in_time_order(stage, seat)
  if games.size < 2 { return none }
  times = games.map(game => Int(stage.bookings[game].start))
  gaps = List.filled_by(games.size - 1, at => times[at + 1] - times[at])
  least = try gaps.min()
  prove every j in 0..games.size {
    every i in 0..j { times[i] + least <= times[j] }
  } by {
    prove gaps[i] >= least and times[i + 1] <= times[j]
  }

  prove is_spaced(stage, seat, least)
  prove every at in 0..gaps.size { not is_spaced(stage, seat, gaps[at] + 1) } by {
    prove games[at] != games[at + 1] and games.has(games[at]) and games.has(games[at + 1])
  }

  least
}

fn in_time_order(stage: Stage, seat: Int) -> List<Pairing> {
  claim every game: Pairing {
    result.has(game) == (stage.bookings.has(game) and game.has(seat))
  }

  claim every j in 0..result.size {
    every i in 0..j {
      result[i] != result[j] and stage.bookings[result[i]].start <= stage.bookings[result[j]].start
    }
  }

  stage.bookings.keys().filter(game => game.has(seat)).sorted_by(game => stage.bookings[game].start)
}
