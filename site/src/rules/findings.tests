import random
import ./example
import ./formats { Format }
import ./samples { book, id_of, random_plan }
import ./scheduling

test "nothing is found in a ready-made format, with or without times" {
  (format, games_wanted) = each(
    (Format.four_groups, 5),
    (Format.two_groups, 7),
    (Format.main_round, 5),
    (Format.knockout, 3),
  )
  settings = Settings { games_wanted }
  var plan = format.plan()
  expect report(plan, settings).count() == 0
  plan.set_stages(scheduling.with_times(plan, settings) else panic("it fits"))
  expect report(plan, settings).count() == 0
}

test "the example has the mistakes that were put in it, and no others" {
  cup = example.limfjord_cup()
  plan = cup.plan
  expect report(plan, cup.settings) == Report {
    paths: [:dangling(id_of(plan, "Bronze match"), [1]), :empty_ranks([3])],
    games: [],
    rematches: [
      :rematch(id_of(plan, "Semi-final 1"), [1, 2]),
      :rematch(id_of(plan, "Semi-final 2"), [3, 4]),
    ],
    times: [:short_wire(:place(id_of(plan, "5–8 semi 2"), 1), 5)],
    names: [],
  }
}

test "teams that could play too few games are listed by how few" {
  expect games(Format.four_groups.plan(), Settings { games_wanted: 7 }) == [
    Finding.few_games([9, 10, 11, 12, 13, 14], 5),
    Finding.few_games([1, 2, 3, 4, 5, 6, 7, 8], 6),
  ]
  expect games(Format.blank.plan(), Settings {}) == []
}

test "once one game has a time, the others are found to have none" {
  var plan = Format.knockout.plan()
  book(edit plan, "Final", 1500)
  expect times(plan, Settings {}) is [:untimed(rest_of_them)] and rest_of_them.size == 11
}

test "only the paths that reach the ranking can be short of games" {
  var plan = Format.knockout.plan()
  plan.cut(:place(id_of(plan, "Quarter 1"), 1))
  expect report(plan, Settings { games_wanted: 3 }).games == []
  expect report(plan, Settings { games_wanted: 4 }).games
    == [Finding.few_games([1, 2, 3, 4, 5, 6, 7, 8], 3)]
}

test "each stage's empty seats are counted, and the empty ranks are listed" (seed: u32) {
  plan = random_plan(seed, cut_one_in: 3)
  filled = plan.wires.values()
  var expected = Set<Finding>()
  for id, stage in plan.stages {
    empty = stage.size - filled.count(to => to is :seat(of, _) and of == id)
    if empty > 0 { expected.add(:empty_seats(id, empty)) }
  }

  ranks = List.filled_by(plan.teams.size, rank => rank).filter(rank => not filled.has(:rank(rank)))
  if not ranks.is_empty() { expected.add(:empty_ranks(ranks)) }
  found = report(plan, Settings {}).paths.filter(it => it is :empty_seats(_, _) | :empty_ranks(_))
  expect Set.of(found) == expected and found.size == expected.size
}

test "each name that cards share is found once, with all of those cards" (seed: u32) {
  // Each spelling comes with a number for the name that it is.
  spellings = [("Final", 0), (" Final\u{a0}", 0), ("final", 1), ("Pulje A", 2), ("PuljeA", 3)]
  var rng = random.new(seed), plan = random_plan(seed), stages = copy plan.stages
  var cards = List.filled(4, List<StageId>())
  for id, edit stage in stages {
    (spelling, name) = spellings[rng.below(spellings.size)]
    stage.name = spelling
    cards[name].push(id)
  }

  plan.set_stages(stages)
  expected = cards.filter(ids => ids.size > 1).map(ids => Finding.shared_name(ids))
  found = report(plan, Settings {}).names
  expect Set.of(found) == Set.of(expected) and found.size == expected.size
}
