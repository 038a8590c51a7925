// All the games that are played, in one list.
import ./carrying { Carryover, is_carried }
import ./idle_groups
import ./plan { Plan, StageId, Target }
import ./stage { Booking, Pairing }

pub data Game { stage: StageId, pairing: Pairing }

pub fn Game.seats(self) -> [Target; 2] {
  [:seat(@stage, @pairing.home), :seat(@stage, @pairing.away)]
}

pub fn Game.booking(self, plan: Plan) -> Booking? { plan.stages[@stage].bookings.get(@pairing) }

// Any two seats of a stage have a game, unless it's carried.
pub spec fn is_game(plan: Plan, game: Game) -> Bool {
  plan.stages.get(game.stage) is some(stage)
    and game.pairing.away < stage.size
    and not is_carried(plan, game.stage, game.pairing.home, game.pairing.away)
}

// The games in a good order to play them. The groups of a round take turns, a leg at a time, and
// the last round that has games goes from the bottom up so that it ends with the final.
pub fn games(plan: Plan) -> List<Game> {
  claim every game: Game { result.has(game) == is_game(plan, game) }

  playing = plan.stages.keys().filter(id => not idle_groups.has_nothing_to_play(plan, id))
  last_round = playing.map(id => plan.stages[id].round).max()
  var keyed = List<KeyedGame>()
  for id, stage in plan.stages {
    invariant every game: Game {
      keyed.any(entry => entry.1 == game) == (is_game(plan, game) and not _rest.has(game.stage))
    }

    row = if stage.round == last_round and stage.is_match() {
      -Int(stage.row)
    } else {
      Int(stage.row)
    }

    keyed.extend(keyed_games(plan, id, row))
  }

  keyed.sorted_by(entry => entry.0).map(entry => entry.1)
}

// A game with its round, its leg and its row.
type KeyedGame = ((Int, Int, Int), Game)

fn keyed_games(plan: Plan, id: StageId, row: Int) -> List<KeyedGame> {
  claim every game: Game {
    result.any(entry => entry.1 == game) == (game.stage == id and is_game(plan, game))
  }

  stage = plan.stages[id]
  carried = Carryover(plan, id)
  var keyed = List<KeyedGame>()
  legs = stage.legs()
  for leg, pairings in legs {
    invariant every game: Game {
      keyed.any(entry => entry.1 == game)
        == (game.stage == id and legs[..leg].any(done => done.has(game.pairing)))
    }

    keyed.extend(
      pairings.map(pairing => ((Int(stage.round), Int(leg), row), Game { stage: id, pairing }))
    )
  }

  keyed.filter(entry => not carried.has(entry.1.pairing.home, entry.1.pairing.away))
}

pub fn has_times(plan: Plan) -> Bool {
  plan.stages.any((_, stage) => not stage.bookings.is_empty())
}
