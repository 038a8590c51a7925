// Checks the breaks between a team's games.
import ./plan { Plan, Source, StageId }
import ./settings { Settings }
import ./stage { Minute, Stage }

// The least rest that a team could get on the wire from `from`, in minutes. Any team in a group
// could take any place, so this counts from the group's last game, to the first game of the seat
// that the wire fills. It's none unless both ends have a time.
pub fn on_wire(plan: Plan, settings: Settings, from: Source) -> Int? {
  :place(from_id, _) = from else return none
  some(:seat(to_id, seat)) = plan.wires.get(from) else return none
  (try first_start(plan.stages[to_id], seat))
    - (try last_start(plan.stages[from_id]))
    - settings.game_minutes
}

// The wires on which some team could get less rest than it should.
pub fn short_wires(plan: Plan, settings: Settings) -> List<Source> {
  claim every from, to in plan.wires {
    if from is :place(from_id, _) and to is :seat(to_id, seat) {
      result.has(from) != is_rested(plan.stages[from_id], plan.stages[to_id], seat, settings)
    }
  }

  plan.wires.keys()
    .filter(from => on_wire(plan, settings, from) is some(rest) and rest < settings.rest_minutes)
}

// Whichever game a team played in the one stage, it has its rest before every game in its new seat.
spec fn is_rested(before: Stage, after: Stage, seat: Int, settings: Settings) -> Bool {
  every _, played in before.bookings {
    every game, next in after.bookings {
      if game.home == seat or game.away == seat {
        played.start + settings.game_minutes + settings.rest_minutes <= next.start
      }
    }
  }
}

pub fn last_start(stage: Stage) -> Minute? {
  claim every _, booking in stage.bookings { result is some(last) and booking.start <= last }
  claim if result is some(last) {
    any _, booking in stage.bookings { booking.start == last }
  }

  stage.bookings.values().map(booking => booking.start).max()
}

pub fn first_start(stage: Stage, seat: Int) -> Minute? {
  claim every game, booking in stage.bookings {
    if game.has(seat) { result is some(first) and first <= booking.start }
  }

  claim if result is some(first) {
    any game, booking in stage.bookings { game.has(seat) and booking.start == first }
  }

  starts(stage, seat).min()
}

fn starts(stage: Stage, seat: Int) -> List<Minute> {
  stage.bookings.filter((game, _) => game.has(seat)).values().map(booking => booking.start)
}

// The shortest break that the team in one seat of a group gets between its games there.
pub data Break { stage: StageId, seat: Int, minutes: Int }

pub fn short_breaks(plan: Plan, settings: Settings) -> List<Break> {
  var found = List<Break>()
  for id in plan.in_order() {
    stage = plan.stages[id]
    for seat in 0..stage.size {
      minutes = (shortest_gap(starts(stage, seat).sorted()) else continue) - settings.game_minutes
      if minutes < settings.rest_minutes { found.push(Break { stage: id, seat, minutes }) }
    }
  }

  found
}

fn shortest_gap(times: [Minute]) -> Int? {
  if times.size < 2 { return none }
  List.filled_by(times.size - 1, at => Int(times[at + 1]) - times[at]).min()
}
