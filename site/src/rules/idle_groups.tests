import ./samples { random_carrying_plan }

test "teams last played in the nearest group that has games" {
  plan = samples.with_idle_groups()
  expect plan.in_order().map(id => plan.stages[find_last_played(plan, id)].name)
    == ["Group A", "Group A", "Group A", "Final"]
}

test "the random plans carry some of a group's games, all of them, and all of them twice" {
  var kinds = Set<Text>()
  for seed in 0..100 {
    plan = random_carrying_plan(u32(seed), cut_one_in: 12)
    for id, stage in plan.stages {
      if sole_origin(plan, id) is some(group) {
        kinds.add(if has_nothing_to_play(plan, group) { "twice" } else { "all" })
      } else if carrying.games_to_play(plan, id).size < stage.pairing_count() {
        kinds.add("some")
      }
    }
  }

  expect kinds.size == 3
}
