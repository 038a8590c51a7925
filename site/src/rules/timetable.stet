// All the games in one list, and a way to give each of them a time and a court.
import ./carrying { Carryover, is_carried }
import ./hall { Court, Minute, max_days }
import ./idle_groups
import ./plan { Plan, Source, StageId, Stages, Target }
import ./settings { Settings }
import ./stage { Booking, Pairing }

pub data Game { stage: StageId, pairing: Pairing }

pub fn Game.seats(self) -> [Target; 2] {
  [:seat(@stage, @pairing.home), :seat(@stage, @pairing.away)]
}

pub fn Game.booking(self, plan: Plan) -> Booking? { plan.stages[@stage].bookings.get(@pairing) }

// Any two seats of a stage have a game, unless it's carried.
pub spec fn is_game(plan: Plan, game: Game) -> Bool {
  plan.stages.get(game.stage) is some(stage)
    and game.pairing.away < stage.size
    and not is_carried(plan, game.stage, game.pairing.home, game.pairing.away)
}

// The games in a good order to play them. The groups of a round take turns, a leg at a time, and
// the last round that has games goes from the bottom up so that it ends with the final.
pub fn games(plan: Plan) -> List<Game> {
  claim every game: Game { result.has(game) == is_game(plan, game) }

  playing = plan.stages.keys().filter(id => not idle_groups.has_nothing_to_play(plan, id))
  last_round = playing.map(id => plan.stages[id].round).max()
  var keyed = List<KeyedGame>()
  for id, stage in plan.stages {
    invariant every game: Game {
      keyed.any(entry => entry.1 == game) == (is_game(plan, game) and not _rest.has(game.stage))
    }

    row = if stage.round == last_round and stage.is_match() {
      -Int(stage.row)
    } else {
      Int(stage.row)
    }

    keyed.extend(keyed_games(plan, id, row))
  }

  keyed.sorted_by(entry => entry.0).map(entry => entry.1)
}

// A game with its round, its leg and its row.
type KeyedGame = ((Int, Int, Int), Game)

fn keyed_games(plan: Plan, id: StageId, row: Int) -> List<KeyedGame> {
  claim every game: Game {
    result.any(entry => entry.1 == game) == (game.stage == id and is_game(plan, game))
  }

  stage = plan.stages[id]
  carried = Carryover(plan, id)
  var keyed = List<KeyedGame>()
  legs = stage.legs()
  for leg, pairings in legs {
    invariant every game: Game {
      keyed.any(entry => entry.1 == game)
        == (game.stage == id and legs[..leg].any(done => done.has(game.pairing)))
    }

    keyed.extend(
      pairings.map(pairing => ((Int(stage.round), Int(leg), row), Game { stage: id, pairing }))
    )
  }

  keyed.filter(entry => not carried.has(entry.1.pairing.home, entry.1.pairing.away))
}

// Two games that are on one court at the same time.
pub spec fn overlap(plan: Plan, settings: Settings, a: Game, b: Game) -> Bool {
  is_game(plan, a)
    and is_game(plan, b)
    and plan.stages[a.stage].bookings.get(a.pairing) is some(first)
    and plan.stages[b.stage].bookings.get(b.pairing) is some(second)
    and first.court == second.court
    and first.start <= second.start < first.start + settings.game_minutes
}

// Each game that starts while the one before it on its court is still on, after that one.
pub fn court_clashes(plan: Plan, settings: Settings) -> List<(Game, Game)> {
  claim every clash in result { overlap(plan, settings, clash.0, clash.1) }
  claim if result.is_empty() {
    every a: Game, b: Game { a == b or not overlap(plan, settings, a, b) }
  }

  booked = by_court(plan)
  var clashes = List<(Game, Game)>()
  for at in 1..booked.size {
    invariant if clashes.is_empty() {
      every j in 0..min(at, booked.size) {
        every i in 0..j {
          booked[i].1.court < booked[j].1.court
            or booked[i].1.start + settings.game_minutes <= booked[j].1.start
        }
      }
    }

    ((first, earlier), (second, later)) = (booked[at - 1], booked[at])
    if earlier.court == later.court and later.start - earlier.start < settings.game_minutes {
      clashes.push((first, second))
    }
  }

  clashes
}

spec fn is_booked(plan: Plan, game: Game, booking: Booking) -> Bool {
  is_game(plan, game) and plan.stages[game.stage].bookings.get(game.pairing) == booking
}

// The games that have times, court by court, and each court's from first to last.
fn by_court(plan: Plan) -> List<(Game, Booking)> {
  claim every entry in result { is_booked(plan, entry.0, entry.1) }
  claim every game: Game, booking: Booking {
    if is_booked(plan, game, booking) { result.has((game, booking)) }
  }

  claim every j in 0..result.size {
    every i in 0..j {
      (result[i].1.court, result[i].1.start) <= (result[j].1.court, result[j].1.start)
    }
  }

  var booked = games(plan).filter_map(game => (game, try game.booking(plan)))
  booked.sort_by(((_, booking)) => (booking.court, booking.start))
  booked
}

// The first court that's free for a game at this time, or court 1 if they're all in use.
pub fn free_court(plan: Plan, settings: Settings, start: Minute) -> Court {
  bookings = plan.stages.values().flat_map(stage => stage.bookings.values())
  busy = bookings.filter(other => (Int(other.start) - start).abs() < settings.game_minutes)
  for court in 1..=settings.courts {
    if busy.all(other => other.court != court) { return court }
  }

  1
}

pub fn has_times(plan: Plan) -> Bool {
  plan.stages.any((_, stage) => not stage.bookings.is_empty())
}

pub fn without_times(plan: Plan) -> Stages {
  var stages = plan.stages
  for id, stage in plan.stages {
    for pairing, _ in stage.bookings { stages[id].book(pairing, none) }
  }

  stages
}

// The plan's stages with a new time for every game, or none if they don't fit in a week. At each
// throw-off, the courts go to the first games in the list whose teams are sure to be rested.
pub fn with_times(plan: Plan, settings: Settings) -> Stages? {
  feeders = plan.feeders()
  var draft = Draft {
    stages: without_times(plan),
    waiting: games(plan),
    game_counts: Map.of(plan.stages.keys(), id => (id, carrying.games_to_play(plan, id).size)),
    last_played: Map.of(plan.stages.keys(), id => (id, idle_groups.find_last_played(plan, id))),
  }

  for start in throw_offs(settings) {
    cutoff = start - settings.game_minutes - settings.rest_minutes
    for court in 1..=settings.courts {
      // The final is held back until everything else has begun.
      candidates = draft.waiting[..draft.waiting.size - if draft.waiting.size > 1 { 1 } else { 0 }]
      next = candidates.find_where(game => {
        game.seats().all(seat => draft.is_rested(seat, feeders.get(seat), cutoff))
      })

      game = draft.waiting.remove(next else break)
      draft.stages[game.stage].book(game.pairing, Booking { start, court })
    }
  }

  if draft.waiting.is_empty() { draft.stages } else { none }
}

fn throw_offs(settings: Settings) -> List<Minute> {
  var starts = List<Minute>()
  for day in 0..max_days {
    var time: Int = settings.hall_opens
    while settings.ends_in_time(time) {
      starts.push(hall.minute_at(day, time))
      time += settings.game_minutes + settings.changeover_minutes
    }
  }

  starts
}

type Draft {
  stages: Stages,
  waiting: List<Game>,
  game_counts: Map<StageId, Size>,
  last_played: Map<StageId, StageId>,
}

// Whether every game that the team in this seat may have played started by `cutoff`. A seat with no
// wire yet waits for all the earlier rounds, so that anything can still be wired to it.
fn Draft.is_rested(self, target: Target, feeder: Source?, cutoff: Int) -> Bool {
  :seat(id, seat) = target else return true
  stage = @stages[id]
  if stage.bookings.any((game, booking) => game.has(seat) and booking.start > cutoff) {
    return false
  }

  match feeder {
    some(:team(_)) => true
    some(:place(before, _)) => @has_started_all(@last_played[before], cutoff)
    none => @stages.all((before, it) => it.round >= stage.round or @has_started_all(before, cutoff))
  }
}

fn Draft.has_started_all(self, id: StageId, cutoff: Int) -> Bool {
  stage = @stages[id]
  stage.bookings.size == @game_counts[id] and stage.bookings.all((_, it) => it.start <= cutoff)
}
