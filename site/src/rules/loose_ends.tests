import ./formats { Format }
import ./samples { id_of, random_plan }

test "the ready-made formats have no loose ends" {
  plan = each(Format.four_groups, Format.two_groups, Format.main_round, Format.knockout).plan()
  expect dangling(plan) == [] and unfilled(plan) == []
}

test "on an empty board, every team and rank is loose" {
  plan = Format.blank.plan()
  expect dangling(plan).size == 14 and unfilled(plan).size == 14
}

test "a cut wire leaves both of its ends loose" {
  var plan = Format.four_groups.plan()
  loser = Source.place(id_of(plan, "Semi-final 2"), 1)
  plan.cut(loser)
  expect dangling(plan) == [loser]
  expect unfilled(plan) == [Target.seat(id_of(plan, "Bronze match"), 1)]
}

test "there are as many loose ends on one side as on the other" (seed: u32) {
  plan = random_plan(seed, cut_one_in: 4)
  expect dangling(plan).size == unfilled(plan).size
}
