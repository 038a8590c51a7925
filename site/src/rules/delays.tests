import random
import ./edits { apply }
import ./plan { Refusal, StageId }
import ./samples { book, random_carrying_plan }
import ./timetable { Game }
import ./tournament { Tournament }

// A knockout in which just these matches have times and courts. 2400 is the start of Day 2.
fn knockout(times: [(Text, Int, Court)]) -> Tournament {
  var cup = Tournament("Cup", :knockout)
  for (name, time, court) in times { book(edit cup.plan, name, time, court: court) }
  cup
}

fn by(minutes: DelayLength, court: Court? = none, day: Day = 0, from: TimeOfDay = 0) -> edits.Edit {
  :delay(Delay { court, day, from, minutes })
}

fn quarters(second: Int) -> Tournament {
  knockout([
    ("Quarter 1", 959, 1),
    ("Quarter 2", second, 1),
    ("Quarter 3", 1000, 2),
    ("Quarter 4", 2400, 1),
  ])
}

test "a game moves if it starts on the day, on the court, and no earlier than the time" {
  expect apply(quarters(1000), by(20, court: 1, from: 600)) == quarters(1020)
  expect apply(quarters(2359), by(180, court: 1, from: 600)) == quarters(2659)
  expect apply(quarters(1000), by(20, court: 3)) == quarters(1000)
}

test "a game may start in the last minute of Day 7, and no later" {
  cup = knockout([("Quarter 1", 14400, 1), ("Final", 16730, 1)])
  expect apply(cup, by(29, day: 6)) == knockout([("Quarter 1", 14429, 1), ("Final", 16759, 1)])
  expect apply(cup, by(30, day: 6)) fails Objection.delay_past_last_day
}

test "a game may pass the old time of one that it feeds, if that moves too" {
  cup = knockout([("Quarter 1", 900, 1), ("Semi-final 1", 1000, 2)])
  expect apply(cup, by(180)) == knockout([("Quarter 1", 1200, 1), ("Semi-final 1", 1300, 2)])
}

test "no game is delayed until one that it feeds, on another court or the next day" {
  fed = each("Semi-final 1", "Final")
  (start, next, court) = each((900, 1000, Court(2)), (2300, 2400, Court(1)))
  cup = knockout([("Quarter 1", start, 1), (fed, next, court)])
  expect apply(cup, by(59, court: 1))
    == knockout([("Quarter 1", start + 59, 1), (fed, next, court)])
  expect apply(cup, by(60, court: 1)) fails Refusal.wrong_time(1, _)
}

// The stage that a seat's team comes from, and all those before that.
fn stages_before(plan: Plan, id: StageId, seat: Int) -> List<StageId> {
  some(:place(before, _)) = plan.feeders().get(:seat(id, seat)) else return []
  var found: List<StageId> = [before]
  for other in 0..plan.stages[before].size { found.extend(stages_before(plan, before, other)) }
  found
}

fn are_in_order(plan: Plan, starts: Map<Game, Int>) -> Bool {
  starts.all((game, start) => {
    earlier =
      [game.pairing.home, game.pairing.away].flat_map(it => stages_before(plan, game.stage, it))
    starts.all((other, other_start) => not earlier.has(other.stage) or other_start < start)
  })
}

// Each round has an hour, and they lie around the midnight after `day`, as far as the week allows.
fn around_midnight(seed: u32, day: Day) -> Tournament {
  var rng = random.new(seed), plan = random_carrying_plan(seed, cut_one_in: 10)
  var stages = copy plan.stages
  for game in timetable.games(plan) {
    start = day * 1440 + 1200 + stages[game.stage].round * 60 + rng.below(12) * 5
    if start < 7 * 1440 and rng.chance(0.8) {
      stages[game.stage].book(game.pairing, Booking { start, court: rng.between(1, 2) })
    }
  }

  plan.set_stages(stages)
  apply(Tournament { ..Tournament("Cup", :blank), plan, rounds: 4 }, :play_out(seed, false))
}

test "a delay does what a plain list of starts says, or is refused for a reason" (seed: u32) {
  set_time_limit(120s)
  day: Day = each(0, 6)
  cup = around_midnight(seed, day)
  var rng = random.new(seed)
  delay = Delay {
    court: Court.of(rng.below(3)),
    day,
    from: 1250 + rng.below(38) * 5,
    minutes: rng.between(1, 24) * 5,
  }

  var starts = Map<Game, Int>(), count = 0
  for game in timetable.games(cup.plan) {
    booking = game.booking(cup.plan) else continue
    starts[game] = booking.start
    if delay.court is some(court) and court != booking.court { continue }
    if day * 1440 + delay.from <= booking.start < (day + 1) * 1440 {
      starts[game] += delay.minutes
      count += 1
    }
  }

  expect delay.game_count(cup.plan) == count
  if starts.any((_, start) => start >= 7 * 1440) {
    expect apply(cup, :delay(delay)) fails Objection.delay_past_last_day
  } else if not are_in_order(cup.plan, starts) {
    expect apply(cup, :delay(delay)) fails Refusal.wrong_time(_, _)
  } else {
    var expected = copy cup, stages = copy cup.plan.stages
    for game, start in starts {
      court = stages[game.stage].bookings[game.pairing].court
      stages[game.stage].book(game.pairing, Booking { start, court })
    }

    expected.plan.set_stages(stages)
    expect apply(cup, :delay(delay)) == expected
  }
}
