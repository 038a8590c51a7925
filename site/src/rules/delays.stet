// Moving the rest of a day's games later, on one court or on all of them.
import ./carrying { Origin, is_origin }
import ./hall { Court, Day, Minute, TimeOfDay }
import ./leftovers { carried_games_are_bare }
import ./objections { Objection }
import ./plan { Plan, Source, StageId, Stages }
import ./stage { Booking, Pairing, Stage }

pub type DelayLength = Int where 1 <= it <= 180

// A court of none means all of them.
pub data Delay { court: Court?, day: Day, from: TimeOfDay, minutes: DelayLength }

// When a game is to start after the delay.
spec fn new_start(delay: Delay, booking: Booking) -> Int {
  midnight = delay.day * 1440
  is_chosen = midnight + delay.from <= booking.start < midnight + 1440
    and if delay.court is some(court) { booking.court == court }
  if is_chosen { booking.start + delay.minutes } else { booking.start }
}

// The chosen games start later, and nothing else is different.
pub spec fn moves_just_chosen(delay: Delay, before: Plan, after: Plan) -> Bool {
  identical(after.teams, before.teams)
    and (every from: Source { after.wires.get(from) == before.wires.get(from) })
    and (every id: StageId { after.stages.has(id) == before.stages.has(id) })
    and every id, was in before.stages { is_delayed(delay, was, after.stages[id]) }
}

spec fn is_delayed(delay: Delay, was: Stage, now: Stage) -> Bool {
  differ_only_in_starts(was, now) and every game, booking in was.bookings {
    now.bookings[game].start == new_start(delay, booking)
  }
}

spec fn differ_only_in_starts(was: Stage, now: Stage) -> Bool {
  now.name == was.name
    and (now.round, now.row, now.size, now.carries) == (was.round, was.row, was.size, was.carries)
    and identical(now.scores, was.scores)
    and every game: Pairing {
      now.bookings.get(game)?.court == was.bookings.get(game)?.court
    }
}

spec fn stays_in_week(delay: Delay, stage: Stage) -> Bool {
  every _, booking in stage.bookings { new_start(delay, booking) < 7 * 1440 }
}

// Along each wire, the games of the seat that's filled would still start after those that decide
// it.
spec fn keeps_order(delay: Delay, plan: Plan) -> Bool {
  every from, to in plan.wires {
    if from is :place(first, _) and to is :seat(second, seat) {
      every _, deciding in plan.stages[first].bookings {
        every game, next in plan.stages[second].bookings {
          if game.has(seat) { new_start(delay, deciding) < new_start(delay, next) }
        }
      }
    }
  }
}

fn Delay.covers(self, booking: Booking) -> Bool {
  claim result == (new_start(self, booking) != booking.start)

  (@court is none or @court == booking.court)
    and hall.day_of(booking.start) == @day
    and hall.time_of_day(booking.start) >= @from
}

pub fn Delay.game_count(self, plan: Plan) -> Int {
  plan.stages.values().sum(stage => stage.bookings.count((_, booking) => @covers(booking)))
}

// The games move all at once. One by one, a game could pass another that it feeds and that was
// about to move too.
pub fn delay_games(edit plan: Plan, delay: Delay) {
  claim if fails { identical(plan, old plan) } else { moves_just_chosen(delay, old plan, plan) }
  claim succeeds
    == (keeps_order(delay, old plan)
      and every _, stage in old plan.stages { stays_in_week(delay, stage) })

  // No game comes sooner than its teams were told, and none moves if it started before the time.
  claim every id, was in old plan.stages {
    every game, told in was.bookings {
      now = plan.stages[id].bookings[game].start
      if told.start < delay.day * 1440 + delay.from { now == told.start } else { now >= told.start }
    }
  }

  // A carried game still has no time, so there's nothing to clear after a delay.
  claim if carried_games_are_bare(old plan) { carried_games_are_bare(plan) }

  var stages = Stages()
  for id, stage in plan.stages {
    invariant every it: StageId {
      stages.has(it) == (plan.stages.has(it) and not _rest.has(it))
    }

    invariant every it, now in stages { is_delayed(delay, plan.stages[it], now) }

    stages[id] = delayed(stage, delay)
  }

  prove every id, now in stages {
    every game, booking in now.bookings {
      plan.stages[id].bookings.get(game) is some(was) and booking.start == new_start(delay, was)
    }
  }

  plan.set_stages(stages)
  prove every id: StageId, home: Int, away: Int, origin: Origin {
    is_origin(plan, id, home, away, origin) == is_origin(old plan, id, home, away, origin)
  }
}

fn delayed(stage: Stage, delay: Delay) -> Stage {
  claim succeeds == stays_in_week(delay, stage)
  claim if succeeds { is_delayed(delay, stage, result) }

  var moved = stage
  for game, booking in stage.bookings {
    invariant differ_only_in_starts(stage, moved)
    invariant every it, was in stage.bookings {
      moved.bookings[it].start == if _rest.has(it) { was.start } else { new_start(delay, was) }
    }

    if not delay.covers(booking) { continue }
    start = Minute.of(booking.start + delay.minutes) else fail Objection.delay_past_last_day
    moved.book(game, Booking { ..booking, start })
  }

  moved
}
