import ./example
import ./formats { Format }
import ./samples { book, id_of }

test "nothing is found in a ready-made format, with or without times" {
  format = each(Format.four_groups, Format.two_groups, Format.knockout)
  settings = Settings { games_wanted: format.games_wanted }
  var plan = format.plan()
  expect report(plan, settings).count() == 0
  plan.set_stages(timetable.with_times(plan, settings) else panic("it fits"))
  expect report(plan, settings).count() == 0
}

test "the example has the mistakes that were put in it, and no others" {
  cup = example.limfjord_cup()
  plan = cup.plan
  expect report(plan, cup.settings) == Report {
    paths: [:dangling(id_of(plan, "Bronze match"), [1]), :empty_ranks([3])],
    games: [],
    rematches: [
      :rematch(id_of(plan, "Semi-final 1"), [1, 2]),
      :rematch(id_of(plan, "Semi-final 2"), [3, 4]),
    ],
    times: [:short_wire(:place(id_of(plan, "5–8 semi 2"), 1), 5)],
  }
}

test "teams that could play too few games are listed by how few" {
  expect games(Format.four_groups.plan(), Settings { games_wanted: 7 }) == [
    Finding.few_games([9, 10, 11, 12, 13, 14], 5),
    Finding.few_games([1, 2, 3, 4, 5, 6, 7, 8], 6),
  ]
  expect games(Format.blank.plan(), Settings {}) == []
}

test "once one game has a time, the others are found to have none" {
  var plan = Format.knockout.plan()
  book(edit plan, "Final", 1500)
  expect times(plan, Settings {}) is [:untimed(rest_of_them)] and rest_of_them.size == 11
}
