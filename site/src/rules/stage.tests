test "everyone plays everyone once, and nobody twice in a leg" {
  stage = Stage { name: "A", size: each(2..=max_group_size), round: 1 }
  games = stage.pairings()
  expect games.size == stage.size * (stage.size - 1) / 2
  expect Set.of(games).size == games.size
  expect games.all(game => game.away < stage.size)
  for leg in stage.legs() {
    for seat in 0..stage.size { expect leg.count(game => game.has(seat)) <= 1 }
  }
}

test "a smaller group keeps the times and scores of the seats that stay" {
  var stage = Stage { name: "A", size: 4, round: 1 }
  for game in stage.pairings() {
    stage.book(game, Booking { start: 540, court: 1 })
    stage.score(game, Score { home: 9, away: 7 })
  }

  smaller = stage.resized(3)
  expect Set.of(smaller.bookings.keys()) == Set.of(smaller.pairings())
  expect Set.of(smaller.scores.keys()) == Set.of(smaller.pairings())
}
