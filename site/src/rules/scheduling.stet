// Gives games their times and courts, and takes them away again.
import ./carrying
import ./hall { Court, Minute, max_days }
import ./idle_groups
import ./plan { Plan, Source, StageId, Stages, Target }
import ./settings { Settings }
import ./stage { Booking }
import ./timetable { Game }

// The first court that's free for a game at this time, or court 1 if they're all in use.
pub fn free_court(plan: Plan, settings: Settings, start: Minute) -> Court {
  bookings = plan.stages.values().flat_map(stage => stage.bookings.values())
  busy = bookings.filter(other => (Int(other.start) - start).abs() < settings.game_minutes)
  for court in 1..=settings.courts {
    if busy.all(other => other.court != court) { return court }
  }

  1
}

pub fn without_times(plan: Plan) -> Stages {
  var stages = plan.stages
  for id, stage in plan.stages {
    for pairing, _ in stage.bookings { stages[id].book(pairing, none) }
  }

  stages
}

// The plan's stages with a new time for every game, or none if they don't fit in a week. At each
// throw-off, the courts go to the first games in the list whose teams are sure to be rested.
pub fn with_times(plan: Plan, settings: Settings) -> Stages? {
  feeders = plan.feeders()
  var schedule = Schedule {
    stages: without_times(plan),
    waiting: timetable.games(plan),
    game_counts: Map.of(plan.stages.keys(), id => (id, carrying.games_to_play(plan, id).size)),
    last_played: Map.of(plan.stages.keys(), id => (id, idle_groups.find_last_played(plan, id))),
  }

  for start in throw_offs(settings) {
    cutoff = start - settings.game_minutes - settings.rest_minutes
    for court in 1..=settings.courts {
      // The final is held back until everything else has begun.
      candidates =
        schedule.waiting[..schedule.waiting.size - if schedule.waiting.size > 1 { 1 } else { 0 }]
      next = candidates.find_where(game => {
        game.seats().all(seat => schedule.is_rested(seat, feeders.get(seat), cutoff))
      })

      game = schedule.waiting.remove(next else break)
      schedule.stages[game.stage].book(game.pairing, Booking { start, court })
    }
  }

  if schedule.waiting.is_empty() { schedule.stages } else { none }
}

fn throw_offs(settings: Settings) -> List<Minute> {
  var starts = List<Minute>()
  for day in 0..max_days {
    var time: Int = settings.hall_opens
    while settings.ends_in_time(time) {
      starts.push(hall.minute_at(day, time))
      time += settings.game_minutes + settings.changeover_minutes
    }
  }

  starts
}

// The times that have been given so far, and the games that are still waiting for one.
type Schedule {
  stages: Stages,
  waiting: List<Game>,
  game_counts: Map<StageId, Size>,
  last_played: Map<StageId, StageId>,
}

// Whether every game that the team in this seat may have played started by `cutoff`. A seat with no
// wire yet waits for all the earlier rounds, so that anything can still be wired to it.
fn Schedule.is_rested(self, target: Target, feeder: Source?, cutoff: Int) -> Bool {
  :seat(id, seat) = target else return true
  stage = @stages[id]
  if stage.bookings.any((game, booking) => game.has(seat) and booking.start > cutoff) {
    return false
  }

  match feeder {
    some(:team(_)) => true
    some(:place(before, _)) => @has_started_all(@last_played[before], cutoff)
    none => @stages.all((before, it) => it.round >= stage.round or @has_started_all(before, cutoff))
  }
}

fn Schedule.has_started_all(self, id: StageId, cutoff: Int) -> Bool {
  stage = @stages[id]
  stage.bookings.size == @game_counts[id] and stage.bookings.all((_, it) => it.start <= cutoff)
}
