import random
import ./stage { Goals, Pairing, Score }

// Each result has two seats and then their goals.
fn played(size: stage.SeatCount, results: [(Int, Int, Goals, Goals)]) -> Stage {
  var group = Stage("A", size, 1)
  for (home, away, scored, conceded) in results {
    group.score(Pairing { home, away }, Score { home: scored, away: conceded })
  }

  group
}

test "a win gives two points and a draw gives one" {
  group = played(3, [(0, 1, 10, 10), (0, 2, 7, 9)])
  expect standings(group) == [
    Line { seat: 2, played: 1, points: 2, scored: 9, conceded: 7 },
    Line { seat: 1, played: 1, points: 1, scored: 10, conceded: 10 },
    Line { seat: 0, played: 2, points: 1, scored: 17, conceded: 19 },
  ]
  expect finishing_order(group) is none
}

test "the game between two level teams counts before goal difference" {
  results: [(Int, Int, Goals, Goals)] = [
    (0, 1, 9, 10), (0, 2, 30, 0), (0, 3, 30, 0), (1, 2, 10, 9), (1, 3, 9, 10), (2, 3, 10, 9),
  ]
  expect finishing_order(played(4, results)) == [1, 0, 2, 3]
}

test "three level teams are split by the goals between them, and not those against the fourth" {
  results: [(Int, Int, Goals, Goals)] = [
    (0, 1, 11, 10), (1, 2, 13, 10), (0, 2, 10, 14), (0, 3, 40, 0), (1, 3, 10, 9), (2, 3, 20, 0),
  ]
  expect finishing_order(played(4, results)) == [1, 2, 0, 3]
}

test "with the same goal difference, more goals win, and then the earlier seat" {
  expect finishing_order(played(3, [(0, 1, 5, 5), (0, 2, 6, 6), (1, 2, 9, 9)])) == [2, 1, 0]
  expect finishing_order(played(3, [(0, 1, 5, 5), (0, 2, 5, 5), (1, 2, 5, 5)])) == [0, 1, 2]
}

test "a match needs a winner" {
  expect finishing_order(played(2, [(0, 1, 8, 8)])) is none
  expect finishing_order(played(2, [(0, 1, 8, 9)])) == [1, 0]
}

test "goals between level teams count before goal difference in the whole group" {
  results: [(Int, Int, Goals, Goals)] = [
    (0, 1, 10, 9), (1, 2, 20, 19), (0, 2, 14, 15), (0, 3, 40, 0), (1, 3, 20, 0), (2, 3, 1, 0),
  ]
  expect finishing_order(played(4, results)) == [2, 1, 0, 3]
}

// The points, goal difference and goals of one seat in its games against some others.
fn record(group: Stage, seat: Int, opponents: [Int]) -> List<Int> {
  var points = 0, difference = 0, goals = 0
  for other in opponents {
    if other == seat { continue }
    score =
      group.scores.get(Pairing { home: min(seat, other), away: max(seat, other) }) else continue
    (own, theirs) = if seat < other { (score.home, score.away) } else { (score.away, score.home) }
    points += Int(own > theirs) + Int(own >= theirs)
    difference += Int(own) - theirs
    goals += own
  }

  [points, difference, goals]
}

// All that a seat is ranked by, in the README's order. More is better.
fn merits(group: Stage, seat: Int) -> List<Int> {
  everyone = List.filled_by(group.size, other => other)
  overall = record(group, seat, everyone)
  level = everyone.filter(other => record(group, other, everyone)[0] == overall[0])
  [overall[0]] + record(group, seat, level) + [overall[1], overall[2], -seat]
}

test "a table agrees with a plain ranking, in low-scoring groups that are full of ties" (
  seed: u32,
) {
  var rng = random.new(seed)
  for _ in 0..10 {
    var group = Stage("A", rng.between(2, 6), 1)
    for game in group.pairings() {
      if rng.chance(0.95) {
        group.score(game, Score { home: rng.below(3), away: rng.below(3) })
      }
    }

    seats =
      List.filled_by(group.size, seat => seat).sorted_by(seat => merits(group, seat)).reversed()
    expect standings(group).map(line => line.seat) == seats
    is_over = group.pairings().all(game => group.scores.has(game))
      and (group.size > 2 or record(group, 0, [1])[1] != 0)
    expect finishing_order(group) == if is_over { some(seats) } else { none }
  }
}
