import json
import random
import ./findings
import ./hall { TimeOfDay }
import ./loose_ends
import ./rest
import ./samples { book, carried_from, id_of, random_carrying_plan, random_plan }

test "a wire that's dropped on a taken slot trades ends with the one that's there" {
  cup = Tournament("Cup", :knockout)
  (first, third) = (id_of(cup.plan, "Quarter 1"), id_of(cup.plan, "Quarter 3"))
  after = apply(cup, :wire(:place(first, 0), cup.plan.wires[:place(third, 0)]))
  expect after.plan.wires[:place(first, 0)] == Target.seat(id_of(cup.plan, "Semi-final 2"), 0)
  expect after.plan.wires[:place(third, 0)] == Target.seat(id_of(cup.plan, "Semi-final 1"), 0)
  expect apply(cup, :wire(:team(1), :seat(first, 0))) == cup
}

test "a wire that can't trade ends without running backward is left loose" {
  cup = Tournament("Cup", :knockout)
  after = apply(cup, :wire(:place(id_of(cup.plan, "Quarter 1"), 0), :rank(0)))
  expect not after.plan.wires.has(:place(id_of(cup.plan, "Final"), 0))
  expect after.plan.wires.size == cup.plan.wires.size - 1
}

test "a match with no time can't join a later match to an earlier one" {
  var cup = Tournament("Cup", :knockout)
  (quarter, semi) = (id_of(cup.plan, "Quarter 1"), id_of(cup.plan, "Semi-final 1"))
  cup.plan.cut(:place(quarter, 0))
  book(edit cup.plan, "Quarter 1", 1200)
  book(edit cup.plan, "Final", 900)
  expect apply(cup, :wire(:place(quarter, 0), :seat(semi, 0))) fails :wrong_time(1, 7)
}

fn after_all(start: Tournament, changes: [Edit]) -> Tournament {
  var cup = start
  for change in changes { cup = apply(cup, change) }
  cup
}

fn columns(plan: Plan) -> List<Text> {
  plan.in_order().map(id => "{plan.stages[id].round}: {plan.stages[id].name}")
}

test "four new groups share out fourteen teams" {
  plan = after_all(Tournament("Cup", :blank), List.filled(4, Edit.add_group(1))).plan
  expect plan.stages.values().map(stage => "{stage.name} of {stage.size}")
    == ["Group A of 4", "Group B of 4", "Group C of 3", "Group D of 3"]
  expect plan.wires.size == 14 and plan.wires[:team(14)] == Target.seat(4, 2)
}

test "only the first round takes in waiting teams, also when a group grows" {
  cup = after_all(Tournament("Cup", :blank), [:add_match(2), :add_group(1), :resize_stage(2, 7)])
  expect cup.plan.wires.values() == cup.plan.seats(2)
}

test "new teams take the first round's empty slots in the order typed" (seed: u32) {
  // A removed team's id is used again, so ids aren't in the order typed.
  drawn = Tournament {
    ..Tournament("Cup", :blank),
    plan: random_plan(seed, cut_one_in: 3),
    rounds: 4,
  }

  before = apply(drawn, :remove_team(1))
  typed: List<Text> = ["Viborg", "Ikast", "Aalborg"]
  plan = apply(before, :add_teams(typed)).plan
  seats = drawing.stages_in(plan, 1).flat_map(id => plan.seats(id))
  empty = seats.filter(seat => not before.plan.wires.values().has(seat))
  var expected = before.plan.wires
  for id, name in plan.teams {
    if typed.find(name) is some(at) and at < empty.size { expected[:team(id)] = empty[at] }
  }

  expect plan.wires == expected
}

test "a first-round card that's drawn or enlarged takes any team that has no slot" {
  cup = after_all(Tournament("Cup", :knockout), [:add_teams(["Viborg"]), :cut(:team(2))])
  drawn = apply(cup, :add_match(1)).plan
  expect [drawn.wires[:team(2)], drawn.wires[:team(9)]] == drawn.seats(13)
  enlarged = apply(cup, :resize_stage(2, 4)).plan
  expect [enlarged.wires[:team(2)], enlarged.wires[:team(9)]] == enlarged.seats(2)[2..]
}

test "a stage moves up and down its round, but not past one that it's wired to" {
  cup = Tournament("Cup", :knockout)
  expect columns(apply(cup, :move_stage(1, 1, 2)).plan)[..4]
    == ["1: Quarter 2", "1: Quarter 3", "1: Quarter 1", "1: Quarter 4"]
  expect apply(cup, :move_stage(2, 1, 1)) == cup
  expect apply(cup, :move_stage(1, 2, 0)) fails Refusal.wrong_round(1, _)
  expect apply(cup, :move_stage(7, 1, 0)) fails Refusal.wrong_round(_, 7)
}

test "a round is added between two others, and removed only while it's empty" {
  cup = Tournament("Cup", :knockout)
  wider = apply(cup, :add_round(1))
  expect wider.rounds == 4 and columns(wider.plan)[3..5] == ["1: Quarter 4", "3: Semi-final 1"]
  expect apply(wider, :remove_round(2)) == cup
  expect apply(wider, :remove_round(3)) fails Objection.round_in_use
  expect after_all(cup, List.filled(10, Edit.add_round(0))) fails Objection.rounds_out_of_range
}

test "removing a match takes its four wires and no others" {
  cup = Tournament("Cup", :knockout)
  expect apply(cup, :remove_stage(5)).plan.wires.size == cup.plan.wires.size - 4
}

test "the 64th team is added, and the 65th is refused" {
  full = apply(Tournament("Cup", :blank), :add_teams(List.filled_by(50, at => "Team {at}")))
  expect full.plan.teams.size == 64
  expect apply(full, :add_teams(["One more"])) fails Objection.too_many_teams
}

test "no edit gives a blank name, or gives two teams one name" {
  cup = Tournament("Cup", :knockout)
  blank = each(Edit.rename(" "), :rename_team(1, ""), :rename_stage(1, " "), :add_teams([""]))
  expect apply(cup, blank) fails Objection.blank_name
  expect apply(cup, :rename_team(1, "Hobro ")) fails Objection.same_team_name
  expect apply(cup, :add_teams(["Viborg", "Viborg"])) fails Objection.same_team_name
  expect apply(cup, :rename_team(2, "Hobro")) == cup
}

test "a format doesn't fill up with a town that's already a team" {
  cup = Tournament("Cup", :blank, teams: ["Hobro "])
  expect apply(cup, :use_format(:knockout)).plan.teams.values()[..3]
    == ["Hobro ", "Skagen", "Løgstør"]
}

test "a new card doesn't get a name that's in use" {
  cup = after_all(Tournament("Cup", :knockout), [:rename_stage(1, "Match 1 "), :add_match(1)])
  expect cup.plan.stages[13].name == "Match 2"
}

test "a card is added at the bottom, even below the last row that a file can give" {
  saved = json.encode(Tournament("Cup", :knockout)).replace(`"row":1,`, "\"row\":{1 << 56},")
  cup = tournament.from_text(saved) else panic("it keeps the rules")
  expect columns(apply(cup, :add_match(1)).plan)[3..5] == ["1: Quarter 1", "1: Match 1"]
}

// Some of these name things that aren't there, as an edit from a stale tab could.
fn random_edit(edit rng: random.Rng, cup: Tournament) -> Edit {
  from = rng.choice(loose_ends.sources(cup.plan)) else Source.team(1)
  to = rng.choice(loose_ends.targets(cup.plan)) else Target.rank(0)
  game = Game {
    stage: rng.between(1, 13),
    pairing: stage.Pairing { home: 0, away: rng.between(1, 2) },
  }

  round: Round = rng.between(1, 4)
  match rng.below(22) {
    0 => :cut(from)
    1 => :add_match(round)
    2 => :add_group(round)
    3 => :resize_stage(game.stage, rng.between(2, 5))
    4 => :move_stage(game.stage, round, rng.below(5))
    5 => :remove_stage(game.stage)
    6 => :add_round(round - 1)
    7 => :remove_round(round)
    8 => :add_teams(["Team {rng.below(4)}"])
    9 => :remove_team(rng.between(1, 9))
    10 => :fill_times
    11 => :play_out(rng.below(100), rng.chance(0.5))
    12 => :book(game, none)
    13..=15 => :book(game, Booking { start: rng.between(540, 720), court: 1 })
    16..=17 => :carry(game.stage, rng.chance(0.7))
    else => :wire(from, to)
  }
}

// Follows every path, and expects each game on it to start later than those of earlier stages.
fn expect_forward(plan: Plan, from: Source, round: Int, latest: Int) {
  some(:seat(id, seat)) = plan.wires.get(from) else return
  next = plan.stages[id]
  expect next.round > round
  expect next.bookings.all((game, booking) => not game.has(seat) or booking.start > latest)
  latest_here = next.bookings.values().map(booking => Int(booking.start)).max() else latest
  for place in plan.places(id) {
    expect_forward(plan, place, next.round, max(latest, latest_here))
  }
}

test "after any edits, paths run forward, the checks work, and it can be saved" (seed: u32) {
  set_time_limit(120s)
  var rng = random.new(seed), cup = Tournament("Cup", :knockout)
  for _ in 0..30 {
    cup = apply(cup, random_edit(edit rng, cup)) catch _ { continue }
    for id, _ in cup.plan.stages {
      latest = rest.last_start(cup.plan.stages[id]).map(start => Int(start)) else -1
      for place in cup.plan.places(id) {
        expect_forward(cup.plan, place, cup.plan.stages[id].round, latest)
      }
    }
  }

  is_whole = cup.plan.wires.size == loose_ends.targets(cup.plan).size
  expect findings.report(cup.plan, cup.settings).paths.is_empty() == is_whole
  expect trial.run(cup.plan).table.size <= cup.plan.teams.size
  expect tournament.from_text(json.encode(cup)) == cup
}

test "an edit of names, times, scores, settings or the layout changes no wire" (seed: u32) {
  set_time_limit(120s)
  var rng = random.new(seed), cup = Tournament("Cup", :knockout)
  cup.plan.cut(:team(2))
  others: List<Edit> = [
    :rename("Julecup"),
    :rename_team(1, "Viborg"),
    :rename_stage(1, "Kvart 1"),
    :clear_times,
    :clear_scores,
    :settings(Settings { courts: 1 }),
    :score(Game { stage: 1, pairing: stage.only_game }, Score { home: 2, away: 1 }),
  ]
  for _ in 0..20 {
    change = if rng.chance(0.3) {
      others[rng.below(others.size)]
    } else {
      random_edit(edit rng, cup)
    }

    after = apply(cup, change) catch _ { continue }
    may_rewire = change is :wire(_, _)
      | :cut(_)
      | :add_match(1)
      | :add_group(1)
      | :resize_stage(_, _)
      | :remove_stage(_)
      | :add_teams(_)
      | :remove_team(_)
    expect may_rewire or after.plan.wires == cup.plan.wires
    cup = after
  }
}

// What filling in times does with a single match: when it starts, or else why it can't.
fn fill_one_match(settings: Settings) -> Text {
  cup = apply(Tournament("Cup", :blank, settings: settings), :add_match(1))
  filled = apply(cup, :fill_times) catch Objection(objection) { return objection.message }
  "Starts at {filled.plan.stages[1].bookings[stage.only_game].start}"
}

test "a game is filled in just when the hall is open long enough for it" (drawn: Settings) {
  length = drawn.game_minutes
  (closes, end) = each(
    (drawn.hall_closes, if drawn.hall_closes == 0 { 1440 } else { drawn.hall_closes }),
    (0, 1440),
  )
  opens = TimeOfDay.of(each(Int(drawn.hall_opens), end - length, end - length + 1, end)) else return
  outcome = fill_one_match(Settings { ..drawn, hall_opens: opens, hall_closes: closes })
  if opens + length <= end {
    expect outcome == "Starts at {opens}"
  } else {
    expect outcome.starts_with("The hall isn't open long enough for one game.")
  }
}

test "a new group doesn't carry results, and a match can't" {
  cup = after_all(Tournament("Cup", :blank), [:add_group(2), :add_match(2)])
  expect not cup.plan.stages[1].carries and apply(cup, :carry(1, true)).plan.stages[1].carries
  expect apply(cup, :carry(2, true)) fails Objection.match_cannot_carry
  expect apply(cup, :carry(3, true)) fails Refusal.gone
}

test "a carried game can't be given a time or a score" {
  cup = Tournament("Cup", :main_round)
  game = Game { stage: id_of(cup.plan, "Main 1"), pairing: stage.only_game }
  expect apply(cup, :book(game, Booking { start: 600, court: 1 })) fails Objection.game_is_carried
  expect apply(cup, :score(game, Score { home: 2, away: 1 })) fails Objection.game_is_carried
}

test "any edit clears just the games that it makes carried, and can be saved" (seed: u32) {
  set_time_limit(120s)
  var rng = random.new(seed)
  var cup = Tournament { ..Tournament("Cup", :blank), plan: random_carrying_plan(seed), rounds: 4 }
  cup = after_all(cup, [:fill_times, :play_out(seed, false)])
  for _ in 0..20 {
    change = random_edit(edit rng, cup)
    after = apply(cup, change) catch problem {
      expect change is :book(_, _) or problem is not Objection(:game_is_carried)
      continue
    }

    for id, now in after.plan.stages {
      was = cup.plan.stages.get(id) else continue
      for game in now.pairings() {
        has = (now.bookings.get(game), now.scores.get(game))
        if carried_from(after.plan, id, game.home, game.away) is not none {
          expect has == (none, none)
        } else if change is not :book(_, _) | :fill_times | :play_out(_, _) {
          expect has == (was.bookings.get(game), was.scores.get(game))
        }
      }
    }

    cup = after
  }

  expect tournament.from_text(json.encode(cup)) == cup
}
