// What's being looked at: the side panel's tab, and the thing that the board lights up.
import ./desk
import ./rules/findings { Finding }
import ./rules/plan { Source, StageId, TeamId }
import ./rules/tracing

pub type Subject = nothing | stage(StageId) | team(TeamId) | finding(Finding)

pub table Tab | label: Str {
  checks      | "Checks"
  teams       | "Teams"
  times       | "Times"
  trial       | "Trial"
}

pub var tab = Tab.checks
var chosen = Subject.nothing

// A change to the tournament may have removed what was chosen, or mended it.
pub live subject = if still_exists(@chosen) { @chosen } else { Subject.nothing }

fn still_exists(subject: Subject) -> Bool {
  match subject {
    :nothing => true
    :stage(id) => desk.plan.stages.has(id)
    :team(id) => desk.plan.teams.has(id)
    :finding(found) => desk.report.all().has(found) or desk.late_rematches.has(found)
  }
}

pub fn open_tab(wanted: Tab) { (@tab, @chosen) = (wanted, :nothing) }
pub fn choose(wanted: Subject) { @chosen = wanted }

pub fn toggle(wanted: Subject) {
  @chosen = if @subject == wanted { :nothing } else { wanted }
}

// If any wires are lit, the others fade.
pub live lit_wires: Set<Source> = match @subject {
  :stage(id) =>
    Set.of(desk.plan.places(id) + desk.plan.seats(id).filter_map(seat => desk.feeders.get(seat)))
  :team(id) => paths_of(id)
  :finding(:few_games(teams, _)) => Set.of(teams.flat_map(id => shortest_finish(id)))
  :finding(:rematch(stage, groups)) =>
    Set.of(groups.flat_map(group => tracing.between(desk.plan, group, stage).keys()))
  :finding(:short_wire(from, _)) => Set.of([from])
  else => Set()
}

pub live lit_stages: List<StageId> = match @subject {
  :stage(id) => [id]
  :finding(:dangling(stage, _) | :empty_seats(stage, _)) => [stage]
  :finding(:rematch(stage, groups)) => groups + [stage]
  :finding(:short_wire(from, _)) => ends_of(from)
  :finding(:short_break(short)) => [short.stage]
  :finding(:clash(first, second)) => [first.stage, second.stage]
  :finding(:untimed(games)) => games.map(game => game.stage)
  :finding(:shared_name(stages)) => stages
  else => []
}

fn shortest_finish(team: TeamId) -> List<Source> {
  desk.outlooks[:team(team)].shortest_finished?.steps else panic("a short team can finish")
}

// The wires that the trial has sent a team along, and all that it could go on to from there.
fn paths_of(team: TeamId) -> Set<Source> {
  traveled = desk.trial.riders.filter((_, rider) => rider == team).keys()
  Set.of(traveled + tracing.onward(desk.plan, traveled[traveled.size - 1..]).keys())
}

fn ends_of(from: Source) -> List<StageId> {
  (:place(first, _), some(:seat(second, _))) = (from, desk.plan.wires.get(from)) else return []
  [first, second]
}
