// What a first visit shows: a tournament that's nearly ready, with one of each kind of mistake to
// find and mend.
import ./plan { Plan, StageId }
import ./scheduling
import ./stage { Booking, only_game }
import ./tournament { Tournament }

pub fn limfjord_cup() -> Tournament {
  var cup = Tournament("Limfjord Cup", :four_groups)
  add_mistakes(edit cup) catch _ { panic("the example keeps the rules of wiring") }
  cup
}

fn add_mistakes(edit cup: Tournament) {
  edit plan = cup.plan

  // With two winners' wires crossed, group rivals could meet in both semi-finals.
  plan.connect(:place(id_of(plan, "Quarter 2"), 0), :seat(id_of(plan, "Semi-final 2"), 0))
  plan.connect(:place(id_of(plan, "Quarter 3"), 0), :seat(id_of(plan, "Semi-final 1"), 1))

  // The 7th place match is too soon after one of the matches that feed it.
  var stages = scheduling.with_times(plan, cup.settings) else panic("the example fits in a day")
  stages[id_of(plan, "7th place")].book(only_game, Booking { start: 15 * 60, court: 3 })
  plan.set_stages(stages)

  // The bronze match's loser goes nowhere.
  plan.cut(:place(id_of(plan, "Bronze match"), 1))
}

fn id_of(plan: Plan, name: Str) -> StageId {
  plan.stages.keys().first_where(id => plan.stages[id].name == name) else panic("no such stage")
}
