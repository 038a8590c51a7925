import ./stage { Goals, Pairing, Score }

// Each result has two seats and then their goals.
fn played(size: stage.SeatCount, results: [(Int, Int, Goals, Goals)]) -> Stage {
  var group = Stage("A", size, 1)
  for (home, away, scored, conceded) in results {
    group.score(Pairing { home, away }, Score { home: scored, away: conceded })
  }

  group
}

test "a win gives two points and a draw gives one" {
  group = played(3, [(0, 1, 10, 10), (0, 2, 7, 9)])
  expect standings(group) == [
    Line { seat: 2, played: 1, points: 2, scored: 9, conceded: 7 },
    Line { seat: 1, played: 1, points: 1, scored: 10, conceded: 10 },
    Line { seat: 0, played: 2, points: 1, scored: 17, conceded: 19 },
  ]
  expect finishing_order(group) is none
}

test "the game between two level teams counts before goal difference" {
  results: [(Int, Int, Goals, Goals)] = [
    (0, 1, 9, 10), (0, 2, 30, 0), (0, 3, 30, 0), (1, 2, 10, 9), (1, 3, 9, 10), (2, 3, 10, 9),
  ]
  expect finishing_order(played(4, results)) == [1, 0, 2, 3]
}

test "three level teams are split by the goals between them, and not those against the fourth" {
  results: [(Int, Int, Goals, Goals)] = [
    (0, 1, 11, 10), (1, 2, 13, 10), (0, 2, 10, 14), (0, 3, 40, 0), (1, 3, 10, 9), (2, 3, 20, 0),
  ]
  expect finishing_order(played(4, results)) == [1, 2, 0, 3]
}

test "with the same goal difference, more goals win, and then the earlier seat" {
  expect finishing_order(played(3, [(0, 1, 5, 5), (0, 2, 6, 6), (1, 2, 9, 9)])) == [2, 1, 0]
  expect finishing_order(played(3, [(0, 1, 5, 5), (0, 2, 5, 5), (1, 2, 5, 5)])) == [0, 1, 2]
}

test "a match needs a winner" {
  expect finishing_order(played(2, [(0, 1, 8, 8)])) is none
  expect finishing_order(played(2, [(0, 1, 8, 9)])) == [1, 0]
}

test "goals between level teams count before goal difference in the whole group" {
  results: [(Int, Int, Goals, Goals)] = [
    (0, 1, 10, 9), (1, 2, 20, 19), (0, 2, 14, 15), (0, 3, 40, 0), (1, 3, 20, 0), (2, 3, 1, 0),
  ]
  expect finishing_order(played(4, results)) == [2, 1, 0, 3]
}
