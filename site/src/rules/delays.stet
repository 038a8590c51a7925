// Moving the rest of a day's games later, on one court or on all of them.
import ./plan { Plan, Stages }
import ./settings { TimeOfDay }
import ./stage { Booking, Court, Minute, Stage, max_days, minutes_a_day }
import ./tournament { Limit }

pub type Day = Int where 0 <= it < max_days  // Days count from 0.
pub type DelayLength = Int where 1 <= it <= 180

// A court of none means all of them.
pub data Delay { court: Court?, day: Day, from: TimeOfDay, minutes: DelayLength }

fn Delay.covers(self, booking: Booking) -> Bool {
  (@court is none or @court == booking.court)
    and booking.start / minutes_a_day == @day
    and booking.start % minutes_a_day >= @from
}

pub fn Delay.game_count(self, plan: Plan) -> Int {
  plan.stages.values().sum(stage => stage.bookings.count((_, booking) => @covers(booking)))
}

// The games move all at once. One by one, a game could pass another that it feeds and that was
// about to move too.
pub fn delay_games(edit plan: Plan, delay: Delay) {
  var stages = Stages()
  for id, stage in plan.stages { stages[id] = delayed(stage, delay) }
  plan.set_stages(stages)
}

fn delayed(stage: Stage, delay: Delay) -> Stage {
  var moved = stage
  for game, booking in stage.bookings {
    if not delay.covers(booking) { continue }
    start = Minute.of(booking.start + delay.minutes) else fail Limit.last_day
    moved.book(game, Booking { ..booking, start })
  }

  moved
}
