import ./findings
import ./formats { Format }
import ./samples { add_stage, carried_from, id_of, random_carrying_plan, random_plan }

fn named(plan: Plan, is_early: Bool) -> List<Text> {
  found = rematches(plan).filter(rematch => rematch.is_early == is_early)
  found.map(rematch => "{plan.stages[rematch.group].name} in {plan.stages[rematch.stage].name}")
}

test "the ready-made formats have no early rematch" {
  expect named(each(Format.all).plan(), true) == []
}

test "with two groups, rivals can meet only for the medals" {
  expect named(Format.two_groups.plan(), false) == [
    "Group A in Final",
    "Group A in Bronze match",
    "Group B in Final",
    "Group B in Bronze match",
  ]
}

test "semi-finals that aren't crossed are early rematches, and then the final is none" {
  var plan = Format.two_groups.plan()
  plan.connect(:place(id_of(plan, "Group A"), 1), :seat(id_of(plan, "Semi-final 1"), 1))
  plan.connect(:place(id_of(plan, "Group B"), 1), :seat(id_of(plan, "Semi-final 2"), 1))
  expect named(plan, true) == ["Group A in Semi-final 1", "Group B in Semi-final 2"]
  expect named(plan, false) == []
}

test "a placement match straight after the group is early" {
  var plan = Format.two_groups.plan()
  plan.connect(:place(id_of(plan, "Group A"), 5), :seat(id_of(plan, "13th place"), 1))
  expect named(plan, true) == ["Group A in 13th place"]
}

test "in the main round, rivals can meet only for the medals" {
  plan = Format.main_round.plan()
  expect Set.of(rematches(plan).map(it => plan.stages[it.stage].name)).keys()
    == ["Final", "Bronze match"]
}

test "two teams that carry their result don't make a third's rematch early" {
  plan = samples.with_play_off()
  expect named(plan, true) == ["Group A in Play-off"] and named(plan, false) == ["Group A in Top"]
}

test "going on to a group with nothing to play isn't playing on, unless a game comes after that" {
  var plan = samples.with_play_off()
  add_stage(edit plan, "Idle", 4, [:place(3, 0), :place(3, 1), :place(3, 2)], carries: true)
  expect named(plan, true) == ["Group A in Play-off"] and named(plan, false) == ["Group A in Top"]
  add_stage(edit plan, "Final", 5, [:place(4, 0), :place(4, 1)])
  expect named(plan, true) == ["Group A in Play-off", "Group A in Top", "Idle in Final"]
  expect named(plan, false) == ["Group A in Final", "Top in Final"]
}

// A team in the middle of the tournament: the wire that it's on, and the stages that it has played
// in since it left its group.
data Rival { wire: Source, played: Int = 0 }

// What one set of results leads to, when it brings two rivals together.
data Meeting { stage: StageId, came_straight: Bool, plays_on: Bool }

// Whether the team on this wire could have another game that isn't carried.
fn has_more_games(plan: Plan, wire: Source) -> Bool {
  some(:seat(id, seat)) = plan.wires.get(wire) else return false
  games = plan.stages[id].pairings().filter(game => game.has(seat))
  games.any(game => carried_from(plan, id, game.home, game.away) is none)
    or plan.places(id).any(place => has_more_games(plan, place))
}

// Every pair of places that two teams could take in a stage, after playing `a` and `b` stages.
fn outcomes(plan: Plan, stage: StageId, a: Int, b: Int) -> List<(Rival, Rival)> {
  var pairs = List<(Rival, Rival)>()
  for first in 0..plan.stages[stage].size {
    for second in 0..plan.stages[stage].size {
      if first == second { continue }
      pairs.push(
        (
          Rival { wire: :place(stage, first), played: a },
          Rival { wire: :place(stage, second), played: b },
        )
      )
    }
  }

  pairs
}

// Moves two teams through the plan together, trying every result. It shares no code with the
// search.
fn add_meetings(plan: Plan, a: Rival, b: Rival, edit found: Set<Meeting>) {
  some(:seat(first, home)) = plan.wires.get(a.wire) else return
  some(:seat(second, away)) = plan.wires.get(b.wire) else return
  if first == second {
    is_played = carried_from(plan, first, home, away) is none
    for (next_a, next_b) in outcomes(plan, first, a.played + 1, b.played + 1) {
      if is_played {
        found.add(Meeting {
          stage: first,
          came_straight: a.played == 0 and b.played == 0,
          plays_on: has_more_games(plan, next_a.wire) or has_more_games(plan, next_b.wire),
        })
      }

      add_meetings(plan, next_a, next_b, edit found)
    }
  } else if plan.stages[first].round <= plan.stages[second].round {
    for index in 0..plan.stages[first].size {
      add_meetings(plan, Rival { wire: :place(first, index), played: a.played + 1 }, b, edit found)
    }
  } else {
    add_meetings(plan, b, a, edit found)
  }
}

fn meetings_after(plan: Plan, group: StageId) -> List<Meeting> {
  var found = Set<Meeting>()
  for (a, b) in outcomes(plan, group, 0, 0) { add_meetings(plan, a, b, edit found) }
  found.keys()
}

// A rematch is early if some results make it so.
fn tried_rematches(plan: Plan) -> Set<Rematch> {
  var found = Set<Rematch>()
  for group, rivals in plan.stages {
    if rivals.size == 2 { continue }
    meetings = meetings_after(plan, group)
    for meeting in meetings {
      is_early = meetings.any(it => it.stage == meeting.stage and (it.came_straight or it.plays_on))
      found.add(Rematch { group, stage: meeting.stage, is_early })
    }
  }

  found
}

fn shown_rematches(plan: Plan, is_early: Bool) -> List<Rematch> {
  findings.rematches_where(plan, is_early).flat_map(finding => {
    :rematch(stage, groups) = finding else panic("only rematches are listed")
    groups.map(group => Rematch { group, stage, is_early })
  })
}

test "meeting places agree with trying every result" (seed: u32) {
  plan = each(random_plan(seed, cut_one_in: 12), random_carrying_plan(seed, cut_one_in: 12))
  for group, _ in plan.stages {
    expect Set.of(meeting_places(plan, group))
      == Set.of(meetings_after(plan, group).map(it => it.stage))
  }
}

test "the rematches that are shown, early or not, agree with trying every result" (seed: u32) {
  plan = each(random_plan(seed, cut_one_in: 12), random_carrying_plan(seed, cut_one_in: 12))
  (shown, tried) =
    (shown_rematches(plan, true) + shown_rematches(plan, false), tried_rematches(plan))
  expect Set.of(shown) == tried and shown.size == tried.size
}

test "the random plans have rematches that are early for each reason alone, and some that aren't" {
  var kinds = Set<(Bool, Bool)>()
  for seed in 0..100 {
    plan = random_plan(u32(seed), cut_one_in: 12)
    for found in tried_rematches(plan) {
      here = meetings_after(plan, found.group).filter(it => it.stage == found.stage)
      kinds.add((here.any(it => it.came_straight), here.any(it => it.plays_on)))
    }
  }

  expect kinds.size == 4
}
