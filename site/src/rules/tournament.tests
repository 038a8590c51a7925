import ./samples { book }
import ./shelf { Shelf }
import ./stage { SeatCount, Stage }

test "a tournament reads back as it was saved" {
  saved = Tournament("Cup", each(Format.all))
  expect from_text(json.encode(saved)) == saved
}

test "text that isn't a sound tournament isn't read" {
  var cup = Tournament("Cup", :knockout)
  expect from_text("[1, 2]") is none
  expect from_text(json.encode(Tournament { ..cup, rounds: 2 })) is none
  book(edit cup.plan, "Quarter 1", 1200)
  book(edit cup.plan, "Final", 900)
  expect from_text(json.encode(cup)) is none
}

// The saved text of an empty board with teams called "Team 1" and so on.
fn saved_with_teams(count: Int) -> Text {
  json.encode(Tournament("Cup", :blank, teams: List.filled_by(count, at => "Team {at + 1}")))
}

test "a saved tournament can have 64 teams, and no more" {
  expect from_text(saved_with_teams(64))?.plan.teams.size == 64
  expect from_text(saved_with_teams(each(65, 70))) is none
}

test "a saved tournament isn't read if two teams have one name, even with spaces around it" {
  renamed = saved_with_teams(3).replace("Team 3", "Team 4")
  expect from_text(renamed)?.plan.teams.values() == ["Team 1", "Team 2", "Team 4"]
  expect from_text(renamed.replace("Team 4", each("Team 1", " Team 2\u{a0}"))) is none
}

test "a saved tournament isn't read if it, a team or a card has a blank name" {
  saved = json.encode(Tournament("Cup", :knockout))
  name = each(`"Cup"`, `"Skagen"`, `"Quarter 1"`)
  expect saved.contains(name) and from_text(saved.replace(name, `"Ø"`)) is not none
  expect from_text(saved.replace(name, each(`""`, `"  "`, `"\t\u00a0"`))) is none
}

// An empty board with this many cards of one size, and no wires.
fn with_cards(count: Int, size: SeatCount) -> Tournament {
  var cup = Tournament("Cup", :blank)
  cup.plan.set_stages(Map.of_pairs(List.filled_by(count, id => (id, Stage("S{id}", size, 1)))))
  cup
}

test "a file with thousands of groups isn't read" {
  expect from_text(json.encode(with_cards(12_000, 16))) is none
}

test "a tournament can have 1,000 slots, and no more" {
  full = with_cards(500, 2)
  expect from_text(json.encode(full)) == full
  expect with_cards(143, 7).check_rules() fails Objection.too_many_seats
}

// The page wrote this before it could carry results. Group A's top two meet again in Group B.
const saved_before_carrying = `{"name":"Cup","plan":{"teams":[[1,"Aars"],[2,"Nibe"],[3,"Skive"]],"stages":[[1,{"name":"Group A","round":1,"row":1,"size":3,"bookings":[],"scores":[]}],[2,{"name":"Group B","round":2,"row":2,"size":4,"bookings":[[{"home":0,"away":1},{"start":600,"court":2}]],"scores":[[{"home":0,"away":1},{"home":9,"away":7}]]}]],"wires":[[{"team":1},{"seat":[1,0]}],[{"team":2},{"seat":[1,1]}],[{"team":3},{"seat":[1,2]}],[{"place":[1,0]},{"seat":[2,0]}],[{"place":[1,1]},{"seat":[2,1]}]]},"rounds":3,"settings":{"games_wanted":5,"game_minutes":25,"rest_minutes":30,"changeover_minutes":5,"courts":3,"hall_opens":540,"hall_closes":1200}}`

test "what was saved before opens with carrying off, and with nothing else changed" {
  cup = from_text(saved_before_carrying) else panic("it keeps the rules")
  expect cup.plan.stages.all((_, stage) => not stage.carries)
  expect json.encode(cup).replace(`,"carries":false`, "") == saved_before_carrying

  renamed = saved_before_carrying.replace("Cup", "Julecup")
  expect json.try_decode<Shelf>("\{\"cups\":[{saved_before_carrying},{renamed}]}")?.cups
    == [cup, Tournament { ..cup, name: "Julecup" }]
}

test "a saved tournament isn't read if a match carries results" {
  saved = json.encode(Tournament("Cup", :knockout))
  expect from_text(saved.replace(`"carries":false`, `"carries":true`)) is none
}

test "a saved tournament isn't read if a carried game has a time or a score" {
  carried = saved_before_carrying.replace(`"size":4`, `"size":4,"carries":true`)
  time = `[{"home":0,"away":1},{"start":600,"court":2}]`
  score = `[{"home":0,"away":1},{"home":9,"away":7}]`
  expect from_text(carried.replace(each(time, score), "")) is none
  expect from_text(carried.replace(time, "").replace(score, "")) is not none
}
