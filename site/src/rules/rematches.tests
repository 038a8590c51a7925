import ./formats { Format }
import ./samples { id_of, random_plan }

fn named(plan: Plan, is_early: Bool) -> List<Text> {
  found = rematches(plan).filter(rematch => rematch.is_early == is_early)
  found.map(rematch => "{plan.stages[rematch.group].name} in {plan.stages[rematch.stage].name}")
}

test "the ready-made formats have no early rematch" {
  expect named(each(Format.all).plan(), true) == []
}

test "with two groups, rivals can meet only for the medals" {
  expect named(Format.two_groups.plan(), false) == [
    "Group A in Final",
    "Group A in Bronze match",
    "Group B in Final",
    "Group B in Bronze match",
  ]
}

test "semi-finals that aren't crossed are early rematches, and then the final is none" {
  var plan = Format.two_groups.plan()
  plan.connect(:place(id_of(plan, "Group A"), 1), :seat(id_of(plan, "Semi-final 1"), 1))
  plan.connect(:place(id_of(plan, "Group B"), 1), :seat(id_of(plan, "Semi-final 2"), 1))
  expect named(plan, true) == ["Group A in Semi-final 1", "Group B in Semi-final 2"]
  expect named(plan, false) == []
}

test "a placement match straight after the group is early" {
  var plan = Format.two_groups.plan()
  plan.connect(:place(id_of(plan, "Group A"), 5), :seat(id_of(plan, "13th place"), 1))
  expect named(plan, true) == ["Group A in 13th place"]
}

// Moves two teams through the plan together, trying every pair of places that they could take.
fn add_meetings(plan: Plan, a: Source, b: Source, edit found: Set<StageId>) {
  first = leads_to(plan, a) else return
  second = leads_to(plan, b) else return
  if first == second {
    found.add(first)
    add_meetings_after(plan, first, edit found)
  } else if plan.stages[first].round <= plan.stages[second].round {
    for place in plan.places(first) { add_meetings(plan, place, b, edit found) }
  } else {
    add_meetings(plan, b, a, edit found)
  }
}

fn add_meetings_after(plan: Plan, stage: StageId, edit found: Set<StageId>) {
  for a in plan.places(stage) {
    for b in plan.places(stage) {
      if a != b { add_meetings(plan, a, b, edit found) }
    }
  }
}

test "meeting places agree with trying every result" (seed: u32) {
  plan = random_plan(seed, cut_one_in: 12)
  for group, _ in plan.stages {
    var found = Set<StageId>()
    add_meetings_after(plan, group, edit found)
    expect Set.of(meeting_places(plan, group)) == found
  }
}
