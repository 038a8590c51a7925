// Adding, resizing and moving the groups and matches on the board.
import ./names
import ./plan { Plan, Refusal, StageId, TeamId }
import ./stage { Round, SeatCount, Stage }

const usual_group_size = 4

// Changes one stage, unless that would turn a wire backward.
pub fn change_stage(edit plan: Plan, id: StageId, change: fn(edit Stage)) {
  var stages = copy plan.stages
  edit stage = stages.get(id) else fail Refusal.gone
  change(edit stage)
  plan.set_stages(stages)
}

pub fn add_match(edit plan: Plan, round: Round) {
  add(edit plan, unused_name(plan, number => "Match {number}"), 2, round)
}

// In the first round, the size is one that shares out the waiting teams evenly.
pub fn add_group(edit plan: Plan, round: Round) {
  waiting = if round == 1 { waiting_teams(plan).size } else { 0 }
  size = if waiting < 3 {
    usual_group_size
  } else {
    waiting.ceil_div(waiting.ceil_div(usual_group_size))
  }

  name = unused_name(plan, number => if number <= 26 {
    "Group {Char(u8(64 + number))}"
  } else {
    "Group {number}"
  })

  add(edit plan, name, size, round)
}

fn add(edit plan: Plan, name: Str, size: SeatCount, round: Round) {
  id = unused_id(plan.stages)
  last_row = plan.stages.values().map(stage => stage.row).max() else 0
  var stages = copy plan.stages

  // A file may have used the very last row. Of two stages in one row, the newer is drawn lower.
  stages[id] = Stage(name, size, round, row: Size.of(last_row + 1) else last_row)
  plan.set_stages(stages)
  seat_waiting_teams(edit plan, id)
}

pub fn unused_id<T>(items: Map<Int, T>) -> Int {
  var id = 1
  while items.has(id) { id += 1 }
  id
}

fn unused_name(plan: Plan, name_for: fn(Int) -> Text) -> Text {
  var number = 1
  while plan.stages.any((_, stage) => names.are_same(stage.name, name_for(number))) { number += 1 }
  name_for(number)
}

pub fn resize(edit plan: Plan, id: StageId, size: SeatCount) {
  seats_before = plan.stages.get(id)?.size else fail Refusal.gone
  change_stage(edit plan, id, stage => stage.resize(size))
  if size > seats_before { seat_waiting_teams(edit plan, id) }
}

fn waiting_teams(plan: Plan) -> List<TeamId> {
  plan.teams.keys().filter(team => not plan.wires.has(:team(team)))
}

// A stage in the first round fills its empty seats with teams that have nowhere to start.
fn seat_waiting_teams(edit plan: Plan, id: StageId) {
  if plan.stages[id].round > 1 { return }
  feeders = plan.feeders()
  empty = plan.seats(id).filter(seat => not feeders.has(seat))
  for at, team in waiting_teams(plan) { plan.connect(:team(team), empty.get(at) else break) }
}

// The stages of one round, from the top down.
pub fn stages_in(plan: Plan, round: Round) -> List<StageId> {
  plan.in_order().filter(id => plan.stages[id].round == round)
}

// Puts a stage in a round, with `row` of the others there above it.
pub fn move(edit plan: Plan, id: StageId, round: Round, row: Int) {
  if not plan.stages.has(id) { fail Refusal.gone }
  before = stages_in(plan, round)
  var column = before.filter(other => other != id)
  column.insert(row.clamp(0, column.size), id)
  if column == before { return }

  var stages = copy plan.stages
  stages[id].round = round
  for at, member in column { stages[member].row = at }
  plan.set_stages(stages)
}

// Moves every stage after this round to the left or to the right.
pub fn shift_rounds(edit plan: Plan, after: Int, steps: Int) {
  var stages = copy plan.stages
  for _, edit stage in stages {
    if stage.round > after { stage.round += steps }
  }

  plan.set_stages(stages)
}
