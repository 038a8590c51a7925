import ./formats { Format }
import ./samples { book, id_of }

// Games take 25 minutes, and teams should rest for 30.
const usual = Settings {}

test "a group place rests from the group's last game, whoever played in it" {
  var plan = Format.four_groups.plan()
  winner = Source.place(id_of(plan, "Group A"), 0)
  book(edit plan, "Group A", 1000, seats: (2, 3))
  book(edit plan, "Group A", 900, seats: (0, 1))
  expect on_wire(plan, usual, winner) is none
  book(edit plan, "Quarter 1", 1054)
  expect on_wire(plan, usual, winner) == 29
  expect short_wires(plan, usual) == [winner]
  book(edit plan, "Quarter 1", 1055)
  expect short_wires(plan, usual) == []
}

test "a loser's wire is checked too, and games that overlap give less than no rest" {
  var plan = Format.knockout.plan()
  loser = Source.place(id_of(plan, "Quarter 1"), 1)
  book(edit plan, "Quarter 1", 900)
  book(edit plan, "5–8 semi 1", 910)
  expect short_wires(plan, usual) == [loser] and on_wire(plan, usual, loser) == -15
}

test "a wire into a group rests until its own seat's first game" {
  var plan = Format.four_groups.plan()
  third_in_c = Source.place(id_of(plan, "Group C"), 2)
  book(edit plan, "Group C", 1100)
  book(edit plan, "Group E", 1100, seats: (0, 1))
  book(edit plan, "Group E", 1300, seats: (0, 2))
  book(edit plan, "Group E", 1200, seats: (1, 2))
  expect on_wire(plan, usual, third_in_c) == 35
}

test "breaks inside a group are checked for each seat" {
  var plan = Format.four_groups.plan()
  book(edit plan, "Group C", 1025, seats: (0, 2))
  book(edit plan, "Group C", 900, seats: (0, 1))
  book(edit plan, "Group C", 930, seats: (1, 2))
  expect short_breaks(plan, usual) == [Break { stage: id_of(plan, "Group C"), seat: 1, minutes: 5 }]
}

test "rest is counted past groups that have nothing to play" {
  var plan = samples.with_idle_groups()
  (first, second) = (Source.place(id_of(plan, "Top"), 0), Source.place(id_of(plan, "Top"), 1))
  book(edit plan, "Final", 1140)
  expect on_wire(plan, usual, first) is none
  book(edit plan, "Group A", 1100)
  expect on_wire(plan, usual, first) == 15 and short_wires(plan, usual) == [first, second]
  book(edit plan, "Final", 1155)
  expect short_wires(plan, usual) == []
}
