import ./formats { Format }
import ./samples { add_stage, id_of }

test "the final is still last if a later round has nothing to play" {
  var plan = Format.main_round.plan()
  lowest = plan.places(id_of(plan, "Placement"))
  add_stage(edit plan, "Idle", 5, lowest, carries: true)
  expect games(plan).last()?.stage == id_of(plan, "Final")
}
