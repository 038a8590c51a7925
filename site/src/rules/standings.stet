// A stage's table, by the usual handball rules.
import ./stage { Stage }

pub data Line { seat: Int, played: Int = 0, points: Int = 0, scored: Int = 0, conceded: Int = 0 }

// Best first. Teams that are level on points are split by their games with each other: by points,
// goal difference and goals. After that come goal difference and goals in all games, and then the
// order of the seats, which stands in for drawing lots.
pub fn standings(stage: Stage) -> List<Line> {
  lines = List.filled_by(stage.size, seat => tally(stage, seat, _ => true))

  lines.sorted_by(line => {
    mutual = tally(stage, line.seat, other => lines[other].points == line.points)
    (
      -line.points,
      -mutual.points,
      mutual.conceded - mutual.scored,
      -mutual.scored,
      line.conceded - line.scored,
      -line.scored,
    )
  })
}

// The seat that takes each place, once every game has a score. A match can't end in a draw.
pub fn finishing_order(stage: Stage) -> List<Int>? {
  if stage.scores.size < stage.game_count() or is_drawn_match(stage) { return none }
  standings(stage).map(line => line.seat)
}

pub fn is_drawn_match(stage: Stage) -> Bool {
  stage.is_match() and stage.scores.any((_, score) => score.home == score.away)
}

// Adds up one seat's games against the opponents that count.
fn tally(stage: Stage, seat: Int, counts: fn(Int) -> Bool) -> Line {
  var line = Line { seat }
  for game, score in stage.scores {
    if game.home == seat and counts(game.away) { line.add(score.home, score.away) }
    if game.away == seat and counts(game.home) { line.add(score.away, score.home) }
  }

  line
}

fn Line.add(edit self, scored: Int, conceded: Int) {
  @played += 1
  @points += if scored > conceded { 2 } else if scored == conceded { 1 } else { 0 }
  @scored += scored
  @conceded += conceded
}
