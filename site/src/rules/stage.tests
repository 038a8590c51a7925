test "everyone plays everyone once, and nobody twice in a leg" {
  stage = Stage { name: "A", size: each(2..=max_group_size), round: 1 }
  games = stage.pairings()
  expect games.size == stage.size * (stage.size - 1) / 2
  expect Set.of(games).size == games.size
  expect games.all(game => game.away < stage.size)
  for leg in stage.legs() {
    for seat in 0..stage.size { expect leg.count(game => game.has(seat)) <= 1 }
  }
}

test "a smaller group keeps the times and scores of the seats that stay" {
  var stage = Stage { name: "A", size: 4, round: 1 }
  for game in stage.pairings() {
    stage.book(game, Booking { start: 540, court: 1 })
    stage.score(game, Score { home: 9, away: 7 })
  }

  stage.resize(3)
  expect Set.of(stage.bookings.keys()) == Set.of(stage.pairings())
  expect Set.of(stage.scores.keys()) == Set.of(stage.pairings())
}
