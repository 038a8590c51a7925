import ./samples { book, id_of }

test "a wire that's dropped on a taken slot trades ends with the one that's there" {
  cup = Tournament("Cup", :knockout)
  (first, third) = (id_of(cup.plan, "Quarter 1"), id_of(cup.plan, "Quarter 3"))
  after = apply(cup, :wire(:place(first, 0), cup.plan.wires[:place(third, 0)]))
  expect after.plan.wires[:place(first, 0)] == Target.seat(id_of(cup.plan, "Semi-final 2"), 0)
  expect after.plan.wires[:place(third, 0)] == Target.seat(id_of(cup.plan, "Semi-final 1"), 0)
  expect apply(cup, :wire(:team(1), :seat(first, 0))) == cup
}

test "a wire that can't trade ends without running backward is left loose" {
  cup = Tournament("Cup", :knockout)
  after = apply(cup, :wire(:place(id_of(cup.plan, "Quarter 1"), 0), :rank(0)))
  expect not after.plan.wires.has(:place(id_of(cup.plan, "Final"), 0))
  expect after.plan.wires.size == cup.plan.wires.size - 1
}

test "a match with no time can't join a later match to an earlier one" {
  var cup = Tournament("Cup", :knockout)
  (quarter, semi) = (id_of(cup.plan, "Quarter 1"), id_of(cup.plan, "Semi-final 1"))
  cup.plan.cut(:place(quarter, 0))
  book(edit cup.plan, "Quarter 1", 1200)
  book(edit cup.plan, "Final", 900)
  expect apply(cup, :wire(:place(quarter, 0), :seat(semi, 0))) fails :wrong_time(1, 7)
}
