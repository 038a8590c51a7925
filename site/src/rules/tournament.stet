// All that the page saves.
import json { Json }
import ./chronology
import ./formats { Format }
import ./leftovers
import ./names
import ./objections { Objection }
import ./plan { Plan, Refusal }
import ./settings { Settings }
import ./stage { Round }

pub const max_teams = 64

// It takes 768 for every team to play in every round, and the rest are room to draw in.
const max_seats = 1000

// `rounds` is the number of columns on the board, some of which may be empty.
pub data Tournament is Json { name: Text, plan: Plan, rounds: Round, settings: Settings }

pub fn Tournament.new(
  name: Str,
  format: Format,
  teams: [Text] = [],
  settings: Settings = Settings {},
) -> Tournament {
  plan = format.plan(teams: teams)
  rounds = plan.stages.values().map(stage => stage.round).max() else 3
  Tournament { name, plan, rounds, settings }
}

// The rules that a tournament keeps, besides the claims on its Plan.
pub spec fn is_sound(cup: Tournament) -> Bool {
  plan = cup.plan
  plan.teams.size <= 64
    and plan.stages.values().sum(stage => Int(stage.size)) <= 1000
    and not names.is_blank(cup.name)
    and (every _, name in plan.teams { not names.is_blank(name) })
    and (every a, name in plan.teams {
      every b, other in plan.teams { a == b or not names.are_same(name, other) }
    })
    and (every _, stage in plan.stages {
      not names.is_blank(stage.name) and stage.round <= cup.rounds
    })
    and chronology.times_run_forward(plan)
    and leftovers.carried_games_are_bare(plan)
}

// Both an edit and saved text have to pass this, so neither lets in what the other refuses.
pub fn Tournament.check_rules(self) {
  claim succeeds == is_sound(self)

  (teams, stages) = (@plan.teams, @plan.stages)
  if teams.size > max_teams { fail Objection.too_many_teams }
  if stages.values().sum(stage => Int(stage.size)) > max_seats { fail Objection.too_many_seats }
  has_blank_name = names.is_blank(@name)
    or teams.any((_, name) => names.is_blank(name))
    or stages.any((_, stage) => names.is_blank(stage.name))
  if has_blank_name { fail Objection.blank_name }
  for id, name in teams {
    if teams.any((other, taken) => other != id and names.are_same(name, taken)) {
      fail Objection.same_team_name
    }
  }

  // The round may have been removed in another tab.
  if stages.any((_, stage) => stage.round > @rounds) { fail Refusal.gone }
  if chronology.backward_pair(@plan) is some((from, to)) { fail Refusal.wrong_time(from, to) }
  if leftovers.has_leftovers(@plan) { fail Objection.game_is_carried }
}

// Reads a saved tournament. Reading its plan tests that plan's claims, so only the rest is tested
// here.
pub fn from_text(text: Str) -> Tournament? {
  spec written = json.try_decode<Tournament>(text)
  claim if written is some(cup) and is_sound(cup) { result == written } else { result is none }

  found = try json.try_decode<Tournament>(text)
  found.check_rules() catch _ { return none }
  found
}
