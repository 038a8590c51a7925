import ./formats { Format }
import ./samples { book, id_of }

test "times can't run backward across a match that has none" {
  var plan = Format.knockout.plan()
  book(edit plan, "Quarter 1", 900)
  book(edit plan, "Quarter 2", 1200)
  book(edit plan, "Final", 1201)
  expect backward_pair(plan) is none
  book(edit plan, "Final", 1200)
  expect backward_pair(plan) == (id_of(plan, "Quarter 2"), id_of(plan, "Final"))
}

test "a group passes on the time of a team that has no game in it yet" {
  var plan = Format.four_groups.plan()
  book(edit plan, "Group C", 1200)
  book(edit plan, "Group E", 900, seats: (0, 1))
  expect backward_pair(plan) is none
  book(edit plan, "9th place", 1000)
  expect backward_pair(plan) == (id_of(plan, "Group C"), id_of(plan, "9th place"))
}

test "games that no path joins can be in any order" {
  var plan = Format.knockout.plan()
  plan.cut(:place(id_of(plan, "Quarter 1"), 0))
  book(edit plan, "Quarter 1", 1200)
  book(edit plan, "Final", 900)
  expect backward_pair(plan) is none
}
