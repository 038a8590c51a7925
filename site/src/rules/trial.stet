// Sends the teams along the wires by their trial results. A score belongs to a game's seats, so a
// change to an early result flows all the way to the final table.
import random
import ./carrying { Carryover, Origin, is_carried, is_origin }
import ./loose_ends { is_unfilled, is_wired }
import ./outlook { round_of }
import ./plan { Plan, Source, StageId, Stages, Target, TeamId }
import ./stage { Pairing, Score, Stage, only_game }
import ./standings { is_decided, is_order }

part trial_claims

type Riders = Map<Source, TeamId>
type Orders = Map<StageId, List<Int>>

pub data Trial {
  // Who's known to travel each wire. A team's wires are in the order that it takes them.
  riders: Riders,
  // The seat that took each place, for the stages that are over.
  orders: Orders,
  // Each stage with the scores that count in its table: its own, and the carried ones that are
  // known.
  sheets: Stages,
  // The team at each final rank that's settled.
  table: Map<Int, TeamId>,
}

pub fn run(plan: Plan) -> Trial {
  claim has_no_team_twice(result.table)
  claim follows_the_wires(plan, result)
  claim if is_ready_to_finish(plan) { is_complete(plan, result.table) } by {
    everyone_finishes(plan, result)
  }

  feeders = plan.feeders()
  var field = Field(plan)
  var riders = field.waiting, orders = Orders(), sheets = Stages()
  stages = plan.in_order()
  for at, id in stages {
    invariant has_known_riders(plan, riders, orders)
    invariant is_in_step(plan, field.waiting, riders, orders)
    invariant every over, _ in orders { stages[..at].has(over) }
    invariant are_sheets_right(plan, sheets, orders)
    invariant every seen, _ in sheets { stages[..at].has(seen) }
    invariant every done in 0..at { is_played_right(plan, sheets, riders, orders, stages[done]) }

    prove every done in 0..at {
      stages[done] != id
        and plan.stages.has(stages[done])
        and plan.stages[stages[done]].round <= plan.stages[id].round
    }

    spec earlier = sheets
    sheets[id] = sheet_of(plan, sheets, orders, id)
    proof one_more_sheet(plan, earlier, orders, sheets, orders, id)
    proof others_stay_played(plan, earlier, sheets, riders, orders, id)
    prove every done in 0..at { is_played_right(plan, sheets, riders, orders, stages[done]) }
    wires_in = field.entrants(plan, feeders, id) else continue
    order = standings.finishing_order(sheets[id]) else continue
    spec before = (riders, orders)
    field.play(edit riders, id, wires_in, order)
    orders[id] = order
    proof one_more_sheet(plan, sheets, before.1, sheets, orders, id)
    proof one_more_stage(plan, sheets, before.0, before.1, riders, orders, id, wires_in)
  }

  Trial { riders, orders, sheets, table: field.final_table(plan) }
}

fn sheet_of(plan: Plan, sheets: Stages, orders: Orders, id: StageId) -> Stage {
  claim is_sheet(plan, sheets, orders, id, result)

  var sheet = plan.stages[id]
  if not sheet.carries { return sheet }
  carried = Carryover(plan, id)
  games = sheet.pairings()
  for at, game in games {
    invariant keeps_own_scores(plan, id, sheet)
    invariant every done in games[..at] { has_carried_score(plan, sheets, orders, id, sheet, done) }

    origin = carried.origin(game.home, game.away) else continue
    sheet.score(game, earlier_score(sheets, orders, origin))
  }

  sheet
}

fn earlier_score(sheets: Stages, orders: Orders, origin: Origin) -> Score? {
  claim is_earlier_score(sheets, orders, origin, result)

  order = try orders.get(origin.group)
  sheets[origin.group].score_between(order[origin.home], order[origin.away])
}

// What a team played in each stage that it has been through. A carried game is only in the line of
// the group where it was played.
pub fn Trial.lines_of(self, plan: Plan, team: TeamId) -> List<standings.Line> {
  @riders.filter_map((from, rider) => {
    :place(id, index) = from else return none
    if rider == team { standings.line_of(plan.stages[id], @orders[id][index]) } else { none }
  })
}

// The wire that each team is on now.
type Field { waiting: Riders }
  claim every a, team in @waiting {
    every b, other in @waiting { a == b or team != other }
  }

fn Field.new(plan: Plan) -> Field {
  claim every from, team in result.waiting { from == Source.team(team) and plan.teams.has(team) }
  claim every id, _ in plan.teams { result.waiting.get(:team(id)) == id }

  var waiting = Riders()
  for id, _ in plan.teams { waiting[:team(id)] = id }

  Field { waiting }
}

// The wire into each of a stage's seats, if a team is waiting on every one.
fn Field.entrants(self, plan: Plan, feeders: Map<Target, Source>, id: StageId) -> List<Source>? {
  proved require plan.stages.has(id)
  proved require every from, to in plan.wires { feeders.get(to) == from }
  proved require every to, from in feeders { plan.wires.get(from) == to }
  claim (result is none) != has_everyone(plan, @waiting, id)
  claim if result is some(wires) { are_entrants(plan, @waiting, id, wires) }

  var wires = List<Source>()
  for seat in 0..plan.stages[id].size {
    invariant wires.size == seat
    invariant every done, from in wires {
      plan.wires.get(from) == Target.seat(id, done) and @waiting.has(from)
    }

    from = try feeders.get(:seat(id, seat))
    if not @waiting.has(from) { return none }
    wires.push(from)
  }

  wires
}

// Moves a stage's teams from the wires into it to the places that they took.
fn Field.play(edit self, edit riders: Riders, id: StageId, wires_in: [Source], order: [Int]) {
  proved require every seat in order { 0 <= seat < wires_in.size }
  proved require every from in wires_in { not is_place_in(from, id, order.size) }
  proved require every from, team in @waiting { riders.get(from) == team }
  claim has_moved(old riders, riders, id, wires_in, order)
  claim every from, team in @waiting { riders.get(from) == team }
  claim every from, _ in riders {
    @waiting.has(from)
      or wires_in.has(from)
      or ((old riders).has(from) and not (old @waiting).has(from))
  }

  for index, seat in order {
    // The places so far have their teams.
    invariant has_moved(old riders, riders, id, wires_in, order[..index])
    invariant every from, team in @waiting { riders.get(from) == team }

    riders[:place(id, index)] = @move(wires_in[seat], :place(id, index))
  }
}

fn Field.move(edit self, from: Source, to: Source) -> TeamId {
  team = @waiting.swap_remove(from) else panic("only a stage that has all of its teams is played")
  @waiting[to] = team
  team
}

fn Field.final_table(self, plan: Plan) -> Map<Int, TeamId> {
  claim has_no_team_twice(result)
  claim is_table_of(plan, @waiting, result)

  var table = Map<Int, TeamId>()
  for from, team in @waiting {
    invariant every rank, ranked in table {
      any last, rider in @waiting {
        rider == ranked and plan.wires.get(last) == Target.rank(rank)
      }
    }

    invariant every last, rider in @waiting {
      if not _rest.has(last) and plan.wires.get(last) is some(:rank(rank)) {
        table.get(rank) == rider
      }
    }

    if plan.wires.get(from) is some(:rank(rank)) { table[rank] = team }
  }

  table
}

pub fn without_scores(plan: Plan) -> Stages {
  var stages = plan.stages
  for id, stage in plan.stages {
    for pairing, _ in stage.scores { stages[id].score(pairing, none) }
  }

  stages
}

// Whether there's nothing left to play in a stage.
pub fn has_all_scores(plan: Plan, id: StageId) -> Bool {
  stage = plan.stages[id]
  carrying.games_to_play(plan, id).all(game => stage.scores.has(game))
    and not standings.is_drawn_match(stage)
}

// Makes up a score for each game to be played that has none, and for each match that's drawn.
pub fn played_out(plan: Plan, seed: Int) -> Stages {
  var rng = random.new(seed), stages = plan.stages
  for id, edit stage in stages {
    for pairing in carrying.games_to_play(plan, id) {
      while not stage.scores.has(pairing) or standings.is_drawn_match(stage) {
        stage.score(pairing, Score { home: rng.between(7, 18), away: rng.between(7, 18) })
      }
    }
  }

  stages
}

// A score by which this seat wins a match. It's the match's own, turned around if need be, unless
// that's missing or a draw.
pub fn win_for(stage: Stage, seat: Int) -> Score {
  claim if seat == 0 { result.home > result.away } else { result.home < result.away }

  old_score = stage.scores.get(only_game)
  score = if old_score is some(it) and it.home != it.away {
    it
  } else {
    Score { home: 12, away: 10 }
  }

  if (score.home > score.away) == (seat == 0) {
    score
  } else {
    Score { home: score.away, away: score.home }
  }
}
