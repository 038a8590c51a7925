// A stage's table, by the usual handball rules.
import ./stage { Pairing, Score, Stage }

pub data Line { seat: Int, played: Int = 0, points: Int = 0, scored: Int = 0, conceded: Int = 0 }

// Best first. Teams that are level on points are split by their games with each other: by points,
// goal difference and goals. After that come goal difference and goals in all games, and then the
// order of the seats, which stands in for drawing lots.
pub fn standings(stage: Stage) -> List<Line> {
  claim is_order(stage, result.map(line => line.seat))

  lines = List.filled_by(stage.size, seat => line_of(stage, seat))

  lines.sorted_by(line => {
    mutual = tally(stage, line.seat, other => lines.get(other)?.points == line.points)
    (
      -line.points,
      -mutual.points,
      mutual.conceded - mutual.scored,
      -mutual.scored,
      line.conceded - line.scored,
      -line.scored,
    )
  })
}

// The seat that takes each place, once every game has a score. A match can't end in a draw.
pub fn finishing_order(stage: Stage) -> List<Int>? {
  claim if result is some(order) {
    is_decided(stage) and is_order(stage, order)
  } else {
    not is_decided(stage)
  }

  if stage.pairings().any(game => not stage.scores.has(game)) or is_drawn_match(stage) {
    return none
  }

  standings(stage).map(line => line.seat)
}

pub fn is_drawn_match(stage: Stage) -> Bool {
  stage.is_match() and stage.scores.any((_, score) => score.home == score.away)
}

pub fn line_of(stage: Stage, seat: Int) -> Line { tally(stage, seat, _ => true) }

// Adds up one seat's games against the opponents that count.
fn tally(stage: Stage, seat: Int, counts: fn(Int) -> Bool) -> Line {
  claim result.seat == seat
  claim if every other in 0..stage.size { counts(other) } {
    result.points == points_of(stage, seat)
  }

  var line = Line { seat }
  for game, score in stage.scores {
    if game.home == seat and counts(game.away) { line.add(score.home, score.away) }
    if game.away == seat and counts(game.home) { line.add(score.away, score.home) }
  }

  line
}

fn Line.add(edit self, scored: Int, conceded: Int) {
  @played += 1
  @points += if scored > conceded { 2 } else if scored == conceded { 1 } else { 0 }
  @scored += scored
  @conceded += conceded
}

// There's a score for each pair of seats, and a match isn't drawn.
pub spec fn is_decided(stage: Stage) -> Bool {
  (every game: Pairing { game.away >= stage.size or stage.scores.has(game) })
    and (stage.size > 2 or every _, score in stage.scores { score.home != score.away })
}

// Each seat has one place, and none is behind a seat with fewer points.
pub spec fn is_order(stage: Stage, seats: [Int]) -> Bool {
  seats.size == stage.size
    and (every seat in seats { 0 <= seat < stage.size })
    and (every seat in 0..stage.size { seats.has(seat) })
    and every j in 0..seats.size {
      every i in 0..j {
        seats[i] != seats[j] and points_of(stage, seats[i]) >= points_of(stage, seats[j])
      }
    }
}

spec fn points_of(stage: Stage, seat: Int) -> Int {
  stage.scores.map((game, score) => points_in(game, score, seat)).sum()
}

spec fn points_in(game: Pairing, score: Score, seat: Int) -> Int {
  if game.home != seat and game.away != seat { return 0 }
  if score.home == score.away { return 1 }
  winner = if score.home > score.away { game.home } else { game.away }
  if winner == seat { 2 } else { 0 }
}
