import ./formats { Format }
import ./samples { id_of }

test "the way from a group to the final is by its top two, and then by winning" {
  plan = Format.two_groups.plan()
  (first, second) = (id_of(plan, "Semi-final 1"), id_of(plan, "Semi-final 2"))
  expect between(plan, 1, id_of(plan, "Final"))
    == Set.of([Source.place(1, 0), :place(1, 1), :place(first, 0), :place(second, 0)])
}

test "a place decides which ranks are left" {
  plan = Format.four_groups.plan()
  expect rank_range(plan, :team(1)) == (0, 13)
  expect rank_range(plan, :place(1, 2)) == (8, 13)
  expect rank_range(Format.blank.plan(), :team(1)) is none
}
