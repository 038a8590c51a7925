// All that the page saves.
import json { Json }
import ./formats { Format }
import ./plan { Plan }
import ./rest
import ./settings { Settings }
import ./stage { Round }

// `rounds` is the number of columns on the board, some of which may be empty.
pub data Tournament is Json { name: Text, plan: Plan, rounds: Round, settings: Settings }

pub fn Tournament.new(
  name: Str,
  format: Format,
  teams: [Text] = [],
  settings: Settings = Settings {},
) -> Tournament {
  plan = format.plan(teams: teams)
  rounds = plan.stages.values().map(stage => stage.round).max() else 3
  Tournament {
    name,
    plan,
    rounds,
    settings: Settings { ..settings, games_wanted: format.games_wanted },
  }
}

// Reads a saved tournament. Reading its plan tests that plan's claims, so only the rest is tested
// here.
pub fn from_text(text: Str) -> Tournament? {
  found = try json.try_decode<Tournament>(text)
  fits_board = found.plan.stages.all((_, stage) => stage.round <= found.rounds)
  if fits_board and rest.backward_pair(found.plan) is none { found } else { none }
}
