import ./formats { Format }
import ./samples { book, id_of, random_plan, with_random_times }

test "two games clash if they overlap on one court" {
  var plan = Format.knockout.plan()
  book(edit plan, "Quarter 1", 900)
  book(edit plan, "Quarter 2", 910, court: 2)
  book(edit plan, "Quarter 3", 924)
  book(edit plan, "Quarter 4", 949)
  clashes = court_clashes(plan, Settings {})
  expect clashes.map(((a, b)) => (a.stage, b.stage))
    == [(id_of(plan, "Quarter 1"), id_of(plan, "Quarter 3"))]
}

test "a game is only said to clash with another" (seed: u32) {
  plan = with_random_times(random_plan(seed), seed)
  expect Set.of(timetable.games(plan)).size == timetable.games(plan).size
  expect court_clashes(plan, Settings {}).all(((a, b)) => a != b)
}
