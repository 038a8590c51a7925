// What the views read: the tournament that's being worked on, and all that follows from it.
import ./rules/findings
import ./rules/outlook
import ./rules/plan { StageId, Target, TeamId }
import ./rules/trial { run }
import ./saving
import ./words

pub live current = saving.current
pub live plan = @current.plan
pub live settings = @current.settings
pub live feeders = @plan.feeders()
pub live outlooks = outlook.outlooks(@plan)
pub live report = findings.report(@plan, @settings)
pub live late_rematches = findings.rematches_where(@plan, is_early: false)
pub live trial = run(@plan)

// The team that the trial results have brought to a seat or a rank.
pub fn team_at(target: Target) -> TeamId? {
  match target {
    :seat(_, _) => @trial.riders.get(try @feeders.get(target))
    :rank(rank) => @trial.table.get(rank)
  }
}

// A seat goes by its team, once that's known.
pub fn slot_name(id: StageId, seat: Int) -> Text {
  if team_at(:seat(id, seat)) is some(team) {
    @plan.teams[team]
  } else {
    words.slot(@plan, @feeders, id, seat)
  }
}

// A stage's scores only count, and only show, once all of its teams are known.
pub fn has_all_teams(id: StageId) -> Bool { @plan.seats(id).all(seat => team_at(seat) is not none) }
