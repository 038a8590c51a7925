// Every way to change a tournament. A change either happens in full or is refused.
import ./carrying { Carryover }
import ./chronology
import ./delays { Delay }
import ./drawing
import ./formats { Format }
import ./leftovers
import ./loose_ends
import ./objections { Objection }
import ./plan { Plan, Refusal, Source, StageId, Target, TeamId }
import ./scheduling
import ./settings { Settings }
import ./stage { Booking, Round, Score, SeatCount, Stage }
import ./timetable { Game }
import ./tournament { Tournament, max_teams }
import ./trial

pub type Edit =
  | wire(Source, Target)
  | cut(Source)
  | add_match(Round)
  | add_group(Round)
  | rename_stage(StageId, Text)
  | resize_stage(StageId, SeatCount)
  | carry(StageId, is_on: Bool)
  | move_stage(StageId, round: Round, row: Int)
  | remove_stage(StageId)
  | add_round(after: Int)
  | remove_round(Round)
  | add_teams(List<Text>)
  | rename_team(TeamId, Text)
  | remove_team(TeamId)
  | rename(Text)
  | settings(Settings)
  | book(Game, Booking?)
  | fill_times
  | delay(Delay)
  | clear_times
  | score(Game, Score?)
  | play_out(seed: Int, is_again: Bool)
  | clear_scores
  | use_format(Format)
  | replace(Tournament)

pub fn apply(before: Tournament, change: Edit) -> Tournament {
  claim if succeeds { tournament.is_sound(result) }

  // The checks go by what the organizer asked for, so no other edit may change that.
  claim if succeeds {
    result.settings == match change {
      :settings(chosen) => chosen
      :replace(opened) => opened.settings
      else => before.settings
    }
  }

  // Adding teams leaves all that was there wired as it was, and a team that was taken out stays
  // out.
  claim if succeeds and change is :add_teams(_) { keeps_wires(before.plan, result.plan) }

  // Rewiring, or switching carrying, costs no game its time or score unless it ends up carried.
  claim if succeeds and change is :wire(_, _) | :cut(_) | :carry(_, _) {
    leftovers.clears_just_carried(before.plan, result.plan)
  }

  // A delay moves all the games that were chosen, by its minutes, and changes nothing else.
  claim if succeeds and change is :delay(delay) and tournament.is_sound(before) {
    delays.moves_just_chosen(delay, before.plan, result.plan)
      and result.name == before.name
      and result.rounds == before.rounds
  }

  var after = before
  make(edit after, change)
  leftovers.clear_leftovers(edit after.plan)
  after.check_rules()
  after
}

spec fn keeps_wires(before: Plan, after: Plan) -> Bool {
  every from: Source {
    if before.has_source(from) { after.wires.get(from) == before.wires.get(from) }
  }
}

fn make(edit cup: Tournament, change: Edit) {
  match change {
    :wire(from, to) => wire(edit cup.plan, from, to)
    :cut(from) => cup.plan.cut(from)
    :add_match(round) => drawing.add_match(edit cup.plan, round)
    :add_group(round) => drawing.add_group(edit cup.plan, round)
    :rename_stage(id, name) => drawing.change_stage(edit cup.plan, id, stage => stage.name = name)
    :resize_stage(id, size) => drawing.resize(edit cup.plan, id, size)
    :carry(id, is_on) => carry(edit cup.plan, id, is_on)
    :move_stage(id, round, row) => drawing.move(edit cup.plan, id, round, row)
    :remove_stage(id) => cup.plan.set_stages(cup.plan.stages.filter((other, _) => other != id))
    :add_round(after) => add_round(edit cup, after)
    :remove_round(round) => remove_round(edit cup, round)
    :add_teams(names) => add_teams(edit cup.plan, names)
    :rename_team(id, name) => rename_team(edit cup.plan, id, name)
    :remove_team(id) => cup.plan.set_teams(cup.plan.teams.filter((other, _) => other != id))
    :rename(name) => cup.name = name
    :settings(settings) => cup.settings = settings
    :book(game, booking) =>
      change_game(edit cup.plan, game, stage => stage.book(game.pairing, booking))
    :fill_times => fill_times(edit cup.plan, cup.settings)
    :delay(delay) => delays.delay_games(edit cup.plan, delay)
    :clear_times => cup.plan.set_stages(scheduling.without_times(cup.plan))
    :score(game, score) =>
      change_game(edit cup.plan, game, stage => stage.score(game.pairing, score))
    :play_out(seed, is_again) => play_out(edit cup.plan, seed, is_again)
    :clear_scores => cup.plan.set_stages(trial.without_scores(cup.plan))
    :use_format(format) =>
      cup = Tournament(cup.name, format, teams: cup.plan.teams.values(), settings: cup.settings)
    :replace(other) => cup = other
  }
}

fn add_round(edit cup: Tournament, after: Int) {
  cup.rounds = Round.of(cup.rounds + 1) else fail Objection.rounds_out_of_range
  drawing.shift_rounds(edit cup.plan, after, 1)
}

fn remove_round(edit cup: Tournament, round: Round) {
  if cup.plan.stages.any((_, stage) => stage.round == round) { fail Objection.round_in_use }
  cup.rounds = Round.of(cup.rounds - 1) else fail Objection.rounds_out_of_range
  drawing.shift_rounds(edit cup.plan, round, -1)
}

fn carry(edit plan: Plan, id: StageId, is_on: Bool) {
  if (plan.stages.get(id) else fail Refusal.gone).is_match() { fail Objection.match_cannot_carry }
  drawing.change_stage(edit plan, id, stage => stage.set_carrying(is_on))
}

fn change_game(edit plan: Plan, game: Game, change: fn(edit Stage)) {
  if not plan.has_target(:seat(game.stage, game.pairing.away)) { fail Refusal.gone }
  if Carryover(plan, game.stage).has(game.pairing.home, game.pairing.away) {
    fail Objection.game_is_carried
  }

  drawing.change_stage(edit plan, game.stage, change)
}

fn fill_times(edit plan: Plan, settings: Settings) {
  if not settings.ends_in_time(settings.hall_opens) { fail Objection.fill_with_too_few_hours }
  plan.set_stages(scheduling.with_times(plan, settings) else fail Objection.fill_past_last_day)
}

fn play_out(edit plan: Plan, seed: Int, is_again: Bool) {
  if is_again { plan.set_stages(trial.without_scores(plan)) }
  plan.set_stages(trial.played_out(plan, seed))
}

// The new teams, and no others, take any seats that are empty in the first round.
fn add_teams(edit plan: Plan, names: [Text]) {
  claim keeps_wires(old plan, plan)

  // A long list is refused before the work of adding it.
  if plan.teams.size + names.size > max_teams { fail Objection.too_many_teams }
  empty = loose_ends.unfilled(plan).filter(to => to is :seat(id, _) and plan.stages[id].round == 1)
  for at, name in names {
    id = drawing.unused_id(plan.teams)
    name_team(edit plan, id, name)
    if empty.get(at) is some(seat) { plan.connect(:team(id), seat) }
  }
}

fn rename_team(edit plan: Plan, id: TeamId, name: Str) {
  if not plan.teams.has(id) { fail Refusal.gone }
  name_team(edit plan, id, name)
}

fn name_team(edit plan: Plan, id: TeamId, name: Str) {
  var teams = plan.teams
  teams[id] = name
  plan.set_teams(teams)
}

// If something else leads to `to`, the two trade ends. Where that would run backward, the other is
// left loose.
fn wire(edit plan: Plan, from: Source, to: Target) {
  (displaced, vacated) = (plan.feeders().get(to), plan.wires.get(from))
  plan.connect(from, to)
  if displaced is some(other) and other != from and vacated is some(end) {
    var traded = plan
    traded.connect(other, end) catch _ { return }
    if chronology.backward_pair(traded) is none { plan = traded }
  }
}
