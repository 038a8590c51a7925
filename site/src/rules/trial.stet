// Sends the teams along the wires by their trial results. A score belongs to a game's seats, so a
// change to an early result flows all the way to the final table.
import random
import ./plan { Plan, Source, StageId, Stages, Target, TeamId }
import ./stage { Score, Stage, only_game }
import ./standings

pub data Trial {
  // Who's known to travel each wire. A team's wires are in the order that it takes them.
  riders: Map<Source, TeamId>,
  // The seat that took each place, for the stages that are over.
  orders: Map<StageId, List<Int>>,
  // The team at each final rank that's settled.
  table: Map<Int, TeamId>,
}

pub fn run(plan: Plan) -> Trial {
  claim has_no_team_twice(result.table)

  feeders = plan.feeders()
  var field = Field(plan)
  var riders = field.waiting, orders = Map<StageId, List<Int>>()
  for id in plan.in_order() {
    wires_in = plan.seats(id).filter_map(seat => feeders.get(seat))
    has_everyone = wires_in.count(from => field.waiting.has(from)) == plan.stages[id].size
    if not has_everyone { continue }
    order = standings.finishing_order(plan.stages[id]) else continue
    for index, seat in order {
      riders[:place(id, index)] = field.move(wires_in[seat], :place(id, index))
    }

    orders[id] = order
  }

  Trial { riders, orders, table: field.final_table(plan) }
}

spec fn has_no_team_twice(table: Map<Int, TeamId>) -> Bool {
  every a, team in table {
    every b, other in table { a == b or team != other }
  }
}

// The wire that each team is on now.
type Field { waiting: Map<Source, TeamId> }
  claim every a, team in @waiting {
    every b, other in @waiting { a == b or team != other }
  }

fn Field.new(plan: Plan) -> Field {
  var waiting = Map<Source, TeamId>()
  for id, _ in plan.teams {
    invariant every from, team in waiting { from == Source.team(team) }

    waiting[:team(id)] = id
  }

  Field { waiting }
}

fn Field.move(edit self, from: Source, to: Source) -> TeamId {
  team = @waiting.swap_remove(from) else panic("only a stage that has all of its teams is played")
  @waiting[to] = team
  team
}

fn Field.final_table(self, plan: Plan) -> Map<Int, TeamId> {
  claim has_no_team_twice(result)

  var table = Map<Int, TeamId>()
  for from, team in @waiting {
    invariant every rank, ranked in table {
      any last, rider in @waiting {
        rider == ranked and plan.wires.get(last) == Target.rank(rank)
      }
    }

    if plan.wires.get(from) is some(:rank(rank)) { table[rank] = team }
  }

  table
}

pub fn without_scores(plan: Plan) -> Stages {
  var stages = plan.stages
  for id, stage in plan.stages {
    for pairing, _ in stage.scores { stages[id].score(pairing, none) }
  }

  stages
}

// Makes up a score for each game that has none, and for each match that's drawn.
pub fn played_out(plan: Plan, seed: Int) -> Stages {
  var rng = random.new(seed), stages = plan.stages
  for _, edit stage in stages {
    for pairing in stage.pairings() {
      while not stage.scores.has(pairing) or standings.is_drawn_match(stage) {
        stage.score(pairing, Score { home: rng.between(7, 18), away: rng.between(7, 18) })
      }
    }
  }

  stages
}

// A score by which this seat wins a match. It's the match's own, turned around if need be, unless
// that's missing or a draw.
pub fn win_for(stage: Stage, seat: Int) -> Score {
  claim if seat == 0 { result.home > result.away } else { result.home < result.away }

  old_score = stage.scores.get(only_game)
  score = if old_score is some(it) and it.home != it.away {
    it
  } else {
    Score { home: 12, away: 10 }
  }

  if (score.home > score.away) == (seat == 0) {
    score
  } else {
    Score { home: score.away, away: score.home }
  }
}
