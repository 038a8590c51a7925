// Says each finding in a sentence.
import ../rules/findings { Finding }
import ../rules/names
import ../rules/plan { Plan, TeamId }
import ../rules/timetable { Game }
import ../words

pub fn sentence(plan: Plan, finding: Finding) -> Text {
  match finding {
    :unseated(teams) =>
      "{team_list(plan, teams)} {verb(teams.size, "has", "have")} nowhere to start."
    :dangling(id, [index]) => "{words.source(plan, :place(id, index))} leads nowhere."
    :dangling(id, places) => {
      names = words.list(places.map(index => words.place(plan.stages[id], index)))
      "{names} {words.preposition(plan.stages[id])} {plan.stages[id].name} lead nowhere."
    }
    :empty_seats(id, count) =>
      "{plan.stages[id].name} has {count.with_noun("empty slot", "empty slots")}."
    :empty_ranks(ranks) if ranks.size > 5 => "Nothing leads to {ranks.size} of the final places."
    :empty_ranks(ranks) => "Nothing leads to {words.list(ranks.map(words.ordinal))} overall."
    :few_games(teams, fewest) =>
      "{team_list(plan, teams)} could play only {words.games(fewest, fewest)}."
    :rematch(id, groups) => {
      names = words.list(groups.map(group => plan.stages[group].name), last_word: "or")
      "Rivals from {names} could meet again in {plan.stages[id].name}."
    }
    :short_wire(from, minutes) => {
      some(:seat(next, _)) = plan.wires.get(from) else panic("a short wire leads to a seat")
      "{words.source(plan, from)} could get {words.rest(minutes)} before {plan.stages[next].name}."
    }
    :short_break(short) => {
      name = words.slot(plan, plan.feeders(), short.stage, short.seat)
      "{name} gets {words.rest(short.minutes)} between games in {plan.stages[short.stage].name}."
    }
    :clash(first, second) => {
      court = first.booking(plan)?.court else panic("games that clash have courts")
      "{game_name(plan, first)} and {game_name(plan, second)} overlap on court {court}."
    }
    :untimed(games) => {
      "{words.games(games.size, games.size)} {verb(games.size, "has", "have")} no time, so the rest there isn't checked."
    }
    :shared_name(ids) => "{ids.size} cards are named {names.as_shown(plan.stages[ids[0]].name)}."
  }
}

fn verb(count: Int, one: Str, several: Str) -> Text {
  if count == 1 { one } else { several }
}

fn team_list(plan: Plan, teams: [TeamId]) -> Text {
  if teams.size > 6 { "{teams.size} teams" } else { words.list(teams.map(id => plan.teams[id])) }
}

fn game_name(plan: Plan, game: Game) -> Text {
  start = game.booking(plan)?.start else panic("games that clash have times")
  "{plan.stages[game.stage].name} ({words.time(start)})"
}
