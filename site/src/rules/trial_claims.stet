// What the claims on a trial mean, and then the steps of their proofs.
part of trial

spec fn has_no_team_twice(table: Map<Int, TeamId>) -> Bool {
  every a, team in table {
    every b, other in table { a == b or team != other }
  }
}

// Each team starts on its own wire, each stage sends its teams on by their places, and a rank has
// just the team that its wire brings.
spec fn follows_the_wires(plan: Plan, trial: Trial) -> Bool {
  has_known_riders(plan, trial.riders, trial.orders)
    and are_sheets_right(plan, trial.sheets, trial.orders)
    and (every id, _ in plan.stages {
      is_played_right(plan, trial.sheets, trial.riders, trial.orders, id)
    })
    and is_table_of(plan, trial.riders, trial.table)
}

spec fn has_known_riders(plan: Plan, riders: Riders, orders: Orders) -> Bool {
  (every id, _ in plan.teams { riders.get(:team(id)) == id }) and every from, team in riders {
    plan.teams.has(team) and plan.has_source(from) and if from is :place(id, _) { orders.has(id) }
  }
}

spec fn are_sheets_right(plan: Plan, sheets: Stages, orders: Orders) -> Bool {
  every id, sheet in sheets {
    plan.stages.has(id) and is_sheet(plan, sheets, orders, id, sheet)
  }
}

// A game that's played has its own score, and one that's carried has that of the earlier group.
spec fn is_sheet(plan: Plan, sheets: Stages, orders: Orders, id: StageId, sheet: Stage) -> Bool {
  keeps_own_scores(plan, id, sheet)
    and every game: Pairing { has_carried_score(plan, sheets, orders, id, sheet, game) }
}

spec fn keeps_own_scores(plan: Plan, id: StageId, sheet: Stage) -> Bool {
  sheet.size == plan.stages[id].size and every game: Pairing {
    is_carried(plan, id, game.home, game.away)
      or sheet.scores.get(game) == plan.stages[id].scores.get(game)
  }
}

spec fn has_carried_score(
  plan: Plan,
  sheets: Stages,
  orders: Orders,
  id: StageId,
  sheet: Stage,
  game: Pairing,
) -> Bool {
  every origin: Origin {
    if is_origin(plan, id, game.home, game.away, origin) {
      is_earlier_score(sheets, orders, origin, sheet.scores.get(game))
    }
  }
}

// There's none until the group is over. Then each side has the goals that the team in its place
// scored there against the other.
spec fn is_earlier_score(sheets: Stages, orders: Orders, origin: Origin, score: Score?) -> Bool {
  order = orders.get(origin.group) else return score is none
  sheets.get(origin.group) is some(sheet)
    and order.get(origin.home) is some(home)
    and order.get(origin.away) is some(away)
    and score?.home == goals(sheet, home, away)
    and score?.away == goals(sheet, away, home)
}

// What the team in one seat scored against that in another.
spec fn goals(sheet: Stage, seat: Int, against: Int) -> stage.Goals? {
  if 0 <= seat < against {
    sheet.scores.get(Pairing { home: seat, away: against })?.home
  } else if 0 <= against < seat {
    sheet.scores.get(Pairing { home: against, away: seat })?.away
  } else {
    none
  }
}

// The same from the teams' side. Once a team has come by a carried game's wire, the game has a
// score: the goals between the two seats that those very teams had in the earlier group.
pub proof fn teams_keep_their_result(
  plan: Plan,
  trial: Trial,
  id: StageId,
  game: Pairing,
  origin: Origin,
) {
  require follows_the_wires(plan, trial) and is_origin(plan, id, game.home, game.away, origin)
  require trial.riders.has(:place(origin.group, origin.home))
  claim trial.sheets[id].scores.get(game) is some(score) and any home: Int, away: Int {
    hold_one_team(plan, trial.riders, :seat(origin.group, home), :seat(id, game.home))
      and hold_one_team(plan, trial.riders, :seat(origin.group, away), :seat(id, game.away))
      and goals(trial.sheets[origin.group], home, away) == score.home
      and goals(trial.sheets[origin.group], away, home) == score.away
  }

  prove trial.sheets.has(id) and is_sheet(plan, trial.sheets, trial.orders, id, trial.sheets[id])
  prove is_played_right(plan, trial.sheets, trial.riders, trial.orders, origin.group)

  (first, second) =
    (trial.orders[origin.group][origin.home], trial.orders[origin.group][origin.away])
  prove is_earlier_score(trial.sheets, trial.orders, origin, trial.sheets[id].scores.get(game))
  prove first != second and goals(trial.sheets[origin.group], first, second) is not none
  goes_on_by_its_place(plan, trial, origin.group, origin.home, :seat(id, game.home))
  goes_on_by_its_place(plan, trial, origin.group, origin.away, :seat(id, game.away))
}

spec fn hold_one_team(plan: Plan, riders: Riders, first: Target, second: Target) -> Bool {
  any a: Source, b: Source {
    plan.wires.get(a) == first
      and plan.wires.get(b) == second
      and riders.has(a)
      and riders.get(a) == riders.get(b)
  }
}

// A stage is over once it has all of its teams and its scores. Each place then goes to the team in
// the seat that took it.
spec fn is_played_right(
  plan: Plan,
  sheets: Stages,
  riders: Riders,
  orders: Orders,
  id: StageId,
) -> Bool {
  stage = sheets.get(id) else return false
  order = orders.get(id) else return not (is_decided(stage) and has_everyone(plan, riders, id))
  is_decided(stage)
    and is_order(stage, order)
    and has_everyone(plan, riders, id)
    and every from, to in plan.wires {
      every index, seat in order {
        if to == Target.seat(id, seat) { riders.get(:place(id, index)) == riders.get(from) }
      }
    }
}

spec fn has_everyone(plan: Plan, riders: Riders, id: StageId) -> Bool {
  every seat in 0..plan.stages[id].size {
    any from, to in plan.wires { to == Target.seat(id, seat) and riders.has(from) }
  }
}

spec fn is_table_of(plan: Plan, riders: Riders, table: Map<Int, TeamId>) -> Bool {
  (every from, to in plan.wires {
    if to is :rank(rank) { table.get(rank) == riders.get(from) }
  })
    and every rank, _ in table {
      any _, to in plan.wires { to == Target.rank(rank) }
    }
}

// Nothing is loose, every game that's played has a score, and no match is drawn.
spec fn is_ready_to_finish(plan: Plan) -> Bool {
  is_wired(plan) and every id, stage in plan.stages {
    every game: Pairing {
      if game.away < stage.size and not is_carried(plan, id, game.home, game.away) {
        stage.scores.get(game) is some(score) and (stage.size > 2 or score.home != score.away)
      }
    }
  }
}

// No rank is left without a team, and no team without a rank.
spec fn is_complete(plan: Plan, table: Map<Int, TeamId>) -> Bool {
  (every rank in 0..plan.teams.size { table.get(rank) is some(team) and plan.teams.has(team) })
    and every team, _ in plan.teams { is_ranked(table, team) }
}

spec fn is_ranked(table: Map<Int, TeamId>, team: TeamId) -> Bool {
  any _, ranked in table { ranked == team }
}

// A team waits on a wire until the stage that it leads to is over.
spec fn is_in_step(plan: Plan, waiting: Riders, riders: Riders, orders: Orders) -> Bool {
  (every from, team in waiting { riders.get(from) == team }) and every from, _ in riders {
    waiting.has(from) or (plan.wires.get(from) is some(:seat(id, _)) and orders.has(id))
  }
}

spec fn are_entrants(plan: Plan, riders: Riders, id: StageId, wires: [Source]) -> Bool {
  wires.size == plan.stages[id].size and every seat, from in wires {
    plan.wires.get(from) == Target.seat(id, seat) and riders.has(from)
  }
}

// Each place has the team of the seat that took it, and nothing else has changed.
spec fn has_moved(
  before: Riders,
  after: Riders,
  id: StageId,
  wires_in: [Source],
  order: [Int],
) -> Bool {
  (every index, seat in order {
    after.has(:place(id, index)) and after.get(:place(id, index)) == before.get(wires_in[seat])
  })
    and every from: Source {
      is_place_in(from, id, order.size) or after.get(from) == before.get(from)
    }
}

spec fn is_place_in(from: Source, id: StageId, size: Int) -> Bool {
  from is :place(of, index) and of == id and 0 <= index < size
}

proof fn goes_on_by_its_place(plan: Plan, trial: Trial, id: StageId, index: Int, next: Target) {
  require is_played_right(plan, trial.sheets, trial.riders, trial.orders, id)
    and trial.orders.has(id)
  require plan.wires.get(:place(id, index)) == next
    and trial.sheets[id].size == plan.stages[id].size
  claim hold_one_team(plan, trial.riders, :seat(id, trial.orders[id][index]), next)

  prove any from, to in plan.wires {
    to == Target.seat(id, trial.orders[id][index]) and trial.riders.has(from)
  }
}

// A sheet goes only by earlier rounds, so what happens in one stage leaves those up to its round
// right.
proof fn one_more_sheet(
  plan: Plan,
  old_sheets: Stages,
  old_orders: Orders,
  sheets: Stages,
  orders: Orders,
  id: StageId,
) {
  require plan.stages.has(id) and sheets.has(id)
  require is_sheet(plan, old_sheets, old_orders, id, sheets[id])
  require every other: StageId {
    other == id
      or (identical(sheets.get(other), old_sheets.get(other))
        and orders.get(other) == old_orders.get(other))
  }

  require are_sheets_right(plan, old_sheets, old_orders)
  require every other, _ in old_sheets {
    plan.stages.get(other) is some(stage) and stage.round <= plan.stages[id].round
  }

  claim are_sheets_right(plan, sheets, orders)

  prove every other, sheet in sheets { is_sheet(plan, old_sheets, old_orders, other, sheet) }
  prove every other, _ in sheets {
    every home: Int, away: Int, origin: Origin {
      if is_origin(plan, other, home, away, origin) { origin.group != id }
    }
  }
}

// A new sheet changes nothing about how the other stages were played.
proof fn others_stay_played(
  plan: Plan,
  old_sheets: Stages,
  sheets: Stages,
  riders: Riders,
  orders: Orders,
  id: StageId,
) {
  require every other: StageId {
    other == id or identical(sheets.get(other), old_sheets.get(other))
  }

  claim every other, _ in plan.stages {
    if other != id and is_played_right(plan, old_sheets, riders, orders, other) {
      is_played_right(plan, sheets, riders, orders, other)
    }
  }
}

// Playing a stage gets that one right, and changes nothing for those that came before it.
proof fn one_more_stage(
  plan: Plan,
  sheets: Stages,
  before: Riders,
  old_orders: Orders,
  riders: Riders,
  orders: Orders,
  id: StageId,
  wires_in: [Source],
) {
  require plan.stages.has(id)
    and sheets.get(id)?.size == plan.stages[id].size
    and is_decided(sheets[id])
    and has_known_riders(plan, before, old_orders)
  require orders.has(id) and is_order(sheets[id], orders[id])
  require every other: StageId { other == id or orders.get(other) == old_orders.get(other) }
  require are_entrants(plan, before, id, wires_in)
    and has_moved(before, riders, id, wires_in, orders[id])
  claim has_known_riders(plan, riders, orders)
  claim is_played_right(plan, sheets, riders, orders, id)
  claim every other, stage in plan.stages {
    if other != id
        and stage.round <= plan.stages[id].round
        and is_played_right(plan, sheets, before, old_orders, other) {
      is_played_right(plan, sheets, riders, orders, other)
    }
  }

  prove every from, team in riders { plan.teams.has(team) } by {
    if from is :place(_, index) and is_place_in(from, id, orders[id].size) {
      prove before.get(wires_in[orders[id][index]]) == team
    }
  }

  prove every from, to in plan.wires {
    if to is :seat(next, _) and plan.stages[next].round <= plan.stages[id].round {
      riders.get(from) == before.get(from)
    }
  }

  prove every from, to in plan.wires {
    if to is :seat(of, seat) and of == id { from == wires_in[seat] }
  }

  prove every seat in 0..plan.stages[id].size {
    plan.wires.get(wires_in[seat]) == Target.seat(id, seat) and riders.has(wires_in[seat])
  }
}

proof fn everyone_finishes(plan: Plan, trial: Trial) {
  require is_ready_to_finish(plan) and follows_the_wires(plan, trial)
  claim is_complete(plan, trial.table)

  prove every from, _ in plan.wires { trial.riders.has(from) } by { has_a_rider(plan, trial, from) }
  prove every rank in 0..plan.teams.size {
    any _, to in plan.wires { to == Target.rank(rank) }
  } by {
    prove not is_unfilled(plan, :rank(rank))
  }

  prove every team, _ in plan.teams { is_ranked(trial.table, team) } by {
    rider_finishes(plan, trial, :team(team), team)
  }
}

proof fn has_a_rider(plan: Plan, trial: Trial, from: Source) {
  require is_ready_to_finish(plan) and follows_the_wires(plan, trial) and plan.has_source(from)
  claim trial.riders.has(from)
  decreases round_of(plan, from)

  :place(id, index) = from else return
  prove every earlier, to in plan.wires {
    if to is :seat(of, _) and of == id { trial.riders.has(earlier) }
  } by {
    has_a_rider(plan, trial, earlier)
  }

  prove every seat in 0..plan.stages[id].size { not is_unfilled(plan, :seat(id, seat)) }
  prove is_played_right(plan, trial.sheets, trial.riders, trial.orders, id)
  sheet_is_decided(plan, trial, id)
  prove not is_unfilled(plan, :seat(id, trial.orders[id][index]))
}

// Once a stage's teams are known, the groups that they come from have all their scores to carry.
proof fn sheet_is_decided(plan: Plan, trial: Trial, id: StageId) {
  require is_ready_to_finish(plan) and follows_the_wires(plan, trial) and plan.stages.has(id)
  require every from, to in plan.wires {
    if to is :seat(of, _) and of == id { trial.riders.has(from) }
  }

  claim trial.sheets.get(id) is some(sheet) and is_decided(sheet)

  prove trial.sheets.has(id) and is_sheet(plan, trial.sheets, trial.orders, id, trial.sheets[id])
  prove every game: Pairing, origin: Origin {
    if is_origin(plan, id, game.home, game.away, origin) { trial.sheets[id].scores.has(game) }
  } by {
    teams_keep_their_result(plan, trial, id, game, origin)
  }
}

proof fn rider_finishes(plan: Plan, trial: Trial, from: Source, team: TeamId) {
  require is_ready_to_finish(plan) and follows_the_wires(plan, trial)
  require trial.riders.get(from) == team
  claim is_ranked(trial.table, team)
  decreases stage.max_rounds - round_of(plan, from)

  some(:seat(id, seat)) = plan.wires.get(from) else return
  has_a_rider(plan, trial, :place(id, 0))
  prove is_played_right(plan, trial.sheets, trial.riders, trial.orders, id)
  prove trial.orders[id].has(seat)
  index = trial.orders[id].find(seat) else return
  rider_finishes(plan, trial, :place(id, index), team)
}
