// Finds games that are on one court at the same time.
import ./plan { Plan }
import ./settings { Settings }
import ./stage { Booking }
import ./timetable { Game, is_game }

// Two games that are on one court at the same time.
pub spec fn overlap(plan: Plan, settings: Settings, a: Game, b: Game) -> Bool {
  is_game(plan, a)
    and is_game(plan, b)
    and plan.stages[a.stage].bookings.get(a.pairing) is some(first)
    and plan.stages[b.stage].bookings.get(b.pairing) is some(second)
    and first.court == second.court
    and first.start <= second.start < first.start + settings.game_minutes
}

// Each game that starts while the one before it on its court is still on, after that one.
pub fn court_clashes(plan: Plan, settings: Settings) -> List<(Game, Game)> {
  claim every clash in result { overlap(plan, settings, clash.0, clash.1) }
  claim if result.is_empty() {
    every a: Game, b: Game { a == b or not overlap(plan, settings, a, b) }
  }

  booked = by_court(plan)
  var clashes = List<(Game, Game)>()
  for at in 1..booked.size {
    invariant if clashes.is_empty() {
      every j in 0..min(at, booked.size) {
        every i in 0..j {
          booked[i].1.court < booked[j].1.court
            or booked[i].1.start + settings.game_minutes <= booked[j].1.start
        }
      }
    }

    ((first, earlier), (second, later)) = (booked[at - 1], booked[at])
    if earlier.court == later.court and later.start - earlier.start < settings.game_minutes {
      clashes.push((first, second))
    }
  }

  clashes
}

spec fn is_booked(plan: Plan, game: Game, booking: Booking) -> Bool {
  is_game(plan, game) and plan.stages[game.stage].bookings.get(game.pairing) == booking
}

// The games that have times, court by court, and each court's from first to last.
fn by_court(plan: Plan) -> List<(Game, Booking)> {
  claim every entry in result { is_booked(plan, entry.0, entry.1) }
  claim every game: Game, booking: Booking {
    if is_booked(plan, game, booking) { result.has((game, booking)) }
  }

  claim every j in 0..result.size {
    every i in 0..j {
      (result[i].1.court, result[i].1.start) <= (result[j].1.court, result[j].1.start)
    }
  }

  var booked = timetable.games(plan).filter_map(game => (game, try game.booking(plan)))
  booked.sort_by(((_, booking)) => (booking.court, booking.start))
  booked
}
