// A stage is a group or a match. Teams come in by its seats, everyone plays everyone once, and
// they leave by its places. So a match is just a stage with two seats, whose first place is its
// winner.
import json { Json }
import ./hall { Court, Minute }

pub const max_group_size = 16
pub const max_rounds = 12

pub type Round = Int where 1 <= it <= max_rounds
pub type SeatCount = Int where 2 <= it <= max_group_size
pub type Goals = Int where 0 <= it <= 99, "Enter from 0 to 99 goals."

// One game of a stage, between the teams in two of its seats. Seats and places count from 0.
pub data Pairing is Json { home: Int, away: Int } where 0 <= home < away

pub data Booking is Json { start: Minute, court: Court }
pub data Score is Json { home: Goals, away: Goals }

pub type Stage {
  pub name: Text,
  pub round: Round,
  pub row: Size = 0,  // The stages of a round are drawn in this order.
  pub readonly size: SeatCount,
  pub readonly bookings: Map<Pairing, Booking> = Map(),
  pub readonly scores: Map<Pairing, Score> = Map(),
  pub readonly carries: Bool = false,  // Whether it carries results over, as carrying.stet says.
}
  claim not @carries or @size > 2
  claim every pairing, _ in @bookings { pairing.away < @size }
  claim every pairing, _ in @scores { pairing.away < @size }

pub Stage is Json

pub fn Stage.new(name: Str, size: SeatCount, round: Round, row: Size = 0) -> Stage {
  Stage { name, size, round, row }
}

// The one game of a match.
pub const only_game = Pairing { home: 0, away: 1 }

pub fn Pairing.has(self, seat: Int) -> Bool { @home == seat or @away == seat }

pub fn Stage.is_match(self) -> Bool { @size == 2 }

// This includes any that are carried. game_counts.stet counts the games that are played.
pub fn Stage.pairing_count(self) -> Int { @size * (@size - 1) / 2 }

// Every game, in legs in which no seat plays twice. This is the circle method: the seats of a
// game add up to the same number throughout a leg, and the seat that's left over plays the last.
pub fn Stage.legs(self) -> List<List<Pairing>> {
  claim every game: Pairing { result.any(leg => leg.has(game)) == (game.away < @size) }

  circle = if @size % 2 == 0 { @size - 1 } else { @size }
  legs = List.filled_by(circle, leg => games_of_leg(@size, circle, leg))
  prove every game: Pairing {
    if game.away < @size { legs[leg_of(circle, game)].has(game) }
  }

  legs
}

fn games_of_leg(size: SeatCount, circle: Int, leg: Int) -> List<Pairing> {
  proved require 0 <= leg < circle and size - 1 <= circle <= size
  claim every game in result { game.away < size }
  claim every game: Pairing {
    if game.away < size and leg_of(circle, game) == leg { result.has(game) }
  }

  var games = List<Pairing>()
  for home in 0..circle {
    invariant every game: Pairing {
      if game.home < home and game.away < size and leg_of(circle, game) == leg { games.has(game) }
    }

    opposite = (leg - home).floor_mod(circle)
    away = if opposite == home { circle } else { opposite }
    if home < away < size { games.push(Pairing { home, away }) }
  }

  games
}

spec fn leg_of(circle: Int, game: Pairing) -> Int {
  sum = game.home + if game.away == circle { game.home } else { game.away }
  if sum < circle { sum } else { sum - circle }
}

pub fn Stage.pairings(self) -> List<Pairing> { @legs().flat_map(leg => leg) }

// The games of seats that have gone go with them.
pub fn Stage.resize(edit self, size: SeatCount) {
  @bookings.retain((pairing, _) => pairing.away < size)
  @scores.retain((pairing, _) => pairing.away < size)
  @size = size
  @carries = @carries and size > 2
}

pub fn Stage.set_carrying(edit self, is_on: Bool) {
  require @size > 2

  @carries = is_on
}

// Gives a game a time and a court, or with none, takes them away.
pub fn Stage.book(edit self, game: Pairing, booking: Booking?) {
  require game.away < @size

  if booking is some(new) { @bookings[game] = new } else { _ = @bookings.swap_remove(game) }
}

pub fn Stage.score(edit self, game: Pairing, score: Score?) {
  require game.away < @size

  if score is some(new) { @scores[game] = new } else { _ = @scores.swap_remove(game) }
}

// The score between two seats in either order, with the first one's goals as `home`.
pub fn Stage.score_between(self, first: Int, second: Int) -> Score? {
  require first >= 0 and second >= 0 and first != second

  if first < second { return @scores.get(Pairing { home: first, away: second }) }
  score = try @scores.get(Pairing { home: second, away: first })
  Score { home: score.away, away: score.home }
}

// Takes away the times, courts and scores of some games.
pub fn Stage.clear_where(edit self, is_cleared: fn(Pairing) -> Bool) {
  @bookings.retain((game, _) => not is_cleared(game))
  @scores.retain((game, _) => not is_cleared(game))
}
