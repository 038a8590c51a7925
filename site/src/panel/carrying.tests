// Carrying results over, as it shows on the page.
import test_tabs { BrowserTab, css, open_tab }
import ../helpers {
  enter, enter_score, figure, fill_times, findings, last_whistle, open, open_file, pick, ranking,
  rest_findings, rows, show, slots, start_with, summary, toast, verdict,
}
import ../rules/carrying
import ../rules/formats { Format }
import ../rules/plan { Plan, StageId }
import ../rules/samples
import ../rules/settings { Settings }
import ../rules/stage { Score }
import ../rules/tournament { Tournament }

with test_tabs

fn open_main_round() -> BrowserTab {
  tab = open_tab("/")
  tab.click("New or open")
  expect tab.texts("Main round") == ["Main round 14 teams, 5 to 7 games each"]
  tab.click("Main round")
  tab
}

fn open_plan(plan: Plan) -> BrowserTab {
  start_with(Tournament { name: "Cup", plan, rounds: 4, settings: Settings { games_wanted: 3 } })
}

fn switch_carrying(tab: BrowserTab, group: Str) {
  tab.click("Edit {group}")
  tab.click("Carry results over")
}

fn games_of(tab: BrowserTab, teams: [Str]) -> List<Text> {
  show(tab, "Teams")
  teams.flat_map(team => tab.texts("Follow {team}"))
}

fn checks(tab: BrowserTab) -> List<Text> {
  show(tab, "Checks")
  findings(tab)
}

fn late_rematches(tab: BrowserTab) -> List<Text> {
  show(tab, "Checks")
  tab.click(css(".late summary"))
  tab.texts(css(".late li"))
}

fn carried_games(tab: BrowserTab) -> List<Text> { tab.texts(css(".carried-game")) }

test "the main round has 45 games, and rematches only for the medals" {
  set_time_limit(120s)
  tab = open_main_round()
  expect summary(tab) == ["14", "45", "5–7", "Wiring is fine, rest not checked"]
  expect games_of(tab, ["Skagen", "Aars"]) == ["6–7 games", "5–7 games"]
  rivals = "Rivals from Group A, Group B, Group C, Group D, Main 1 or Main 2 could meet again"
  expect late_rematches(tab) == ["{rivals} in Final.", "{rivals} in Bronze match."]
  fill_times(tab)
  expect verdict(tab) == "Nothing to fix"

  tab.click("Timetable")
  expect tab.count(css("dialog tbody tr")) == 45
  tab.click("CSV")
  lines = tab.downloads()[0].text().lines()[1..].map(line => Text(line))
  expect lines.size == 45
  expect ["Main 1", "Main 2", "Placement"].map(name => lines.count(it => it.contains(",{name},")))
    == [4, 4, 13]
  expect not lines.any(line => line.contains("1st in Group A,2nd in Group A"))
}

test "carrying outlasts a reload, a file and the list of replaced tournaments" {
  set_time_limit(120s)
  home = open_main_round()
  fill_times(home)
  before = summary(home)
  home.reload()
  expect summary(home) == before
  home.click("Download")
  saved = home.downloads()[0]

  hall = open_tab("/", browser: "hall")
  hall.add_file(saved.name, "application/json", saved.body)
  open_file(hall, saved.name)
  expect summary(hall) == before
  open(hall, "An empty board")
  hall.reload()
  hall.click("New or open")
  expect hall.texts(css(".replaced li"))[0] == "Limfjord Cup 14 teams, 45 games"
}

test "a card says that it carries results, and lists those games with nothing to edit" {
  set_time_limit(120s)
  tab = open_main_round()
  expect tab.texts(css(".stage:has(.carries) .title")) == ["Main 1", "Main 2", "Placement"]
  expect tab.texts(css("[aria-label='Main 1'] .notes")) == ["Carries results"]
  tab.click("Edit Main 1")
  expect tab.is_checked("Carry results over")
  expect carried_games(tab) == [
    "1st in Group A – 2nd in Group A Carried from Group A",
    "1st in Group B – 2nd in Group B Carried from Group B",
  ]
  expect tab.count(css(".carried-game :is(input, select)")) == 0 and tab.count(css(".when")) == 4
  tab.click("Remove Main 1")
  tab.click("Edit Final")
  expect not tab.is_visible("Carry results over")
  tab.click("Help")
  expect tab.has_text(css("dialog"), "tick Carry results over")
}

test "turning carrying on takes the games' times, and only Undo brings them back" {
  set_time_limit(120s)
  untimed = "2 games have no time, so the rest there isn't checked."
  rematch = "Rivals from Group A or Group B could meet again in Main 1."
  tab = open_main_round()
  fill_times(tab)
  switch_carrying(tab, "Main 1")
  expect figure(tab, "Games") == "47" and games_of(tab, ["Skagen"]) == ["7–8 games"]
  expect checks(tab) == [rematch, untimed]
  fill_times(tab, button: "Redo all times")
  switch_carrying(tab, "Main 1")
  expect figure(tab, "Games") == "45" and verdict(tab) == "Nothing to fix"
  tab.click("Undo")
  expect not tab.is_checked("Carry results over")
  expect figure(tab, "Games") == "47" and checks(tab) == [rematch]
  switch_carrying(tab, "Main 1")
  switch_carrying(tab, "Main 1")
  expect checks(tab) == [rematch, untimed]
}

// Empties a group's second slot, and returns the time field of the game that's no longer carried.
fn empty_slot_2(tab: BrowserTab, group: Str, opponent: Str) -> Text {
  tab.click("Edit {group}")
  pick(tab, "Slot 2 is for", "Empty")
  expect figure(tab, "Games") == "46"
  expect checks(tab).has("1 game has no time, so the rest there isn't checked.")
  tab.click("Edit {group}")
  "Time of {opponent} – Slot 2"
}

test "a game against an empty slot is played, and loses its time when the wire comes back" {
  set_time_limit(120s)
  tab = open_main_round()
  fill_times(tab)
  before = summary(tab)
  enter(tab, empty_slot_2(tab, "Placement", "3rd in Group A"), "22:00")
  expect last_whistle(tab) == "22:25"
  pick(tab, "Slot 2 is for", "4th in Group A")
  expect summary(tab) == before and figure(tab, "Games") == "45"
  expect verdict(tab) == "Nothing to fix"
  tab.click("Undo")
  expect last_whistle(tab) == "22:25"
}

test "a game that's no longer carried still can't start after a match that its group feeds" {
  set_time_limit(120s)
  tab = open_main_round()
  fill_times(tab)
  before = summary(tab)
  field = empty_slot_2(tab, "Main 1", "1st in Group A")
  enter(tab, field, "22:00")
  expect toast(tab).starts_with("Main 1 can't feed Semi-final 1 unless that starts later.")
  expect last_whistle(tab) == "17:55"
  enter(tab, field, "14:00")
  expect tab.value(field) == "14:00"
  pick(tab, "Slot 2 is for", "2nd in Group A")
  expect summary(tab) == before
}

test "swapping two wires changes which games are carried" {
  set_time_limit(120s)
  tab = open_main_round()
  tab.drag("2nd in Group B", "Main 2, slot 2")
  expect figure(tab, "Games") == "47"
  expect games_of(tab, ["Skagen", "Skive", "Aars", "Hadsund"])
    == ["6–7 games", "7–8 games", "6–7 games", "5–7 games"]
  expect checks(tab) == [
    "Rivals from Group B or Group C could meet again in Semi-final 1.",
    "Rivals from Group B or Group C could meet again in Semi-final 2.",
  ]
}

// The earlier slot wins every game that's played in these stages, 20–10.
fn won_by_earlier_slots(take plan: Plan, ids: [StageId]) -> Plan {
  var stages = copy plan.stages
  for id in ids {
    for game in carrying.games_to_play(plan, id) {
      stages[id].score(game, Score { home: 20, away: 10 })
    }
  }

  plan.set_stages(stages)
  plan
}

test "a carried result follows its two teams, and splits those that are level" {
  set_time_limit(120s)
  tab = open_plan(won_by_earlier_slots(Format.main_round.plan(), [1, 2]))
  tab.click("Edit Group A")
  enter_score(tab, "Skagen", "Hobro", 18, 25)
  tab.click("Edit Main 1")
  expect carried_games(tab)[0] == "Hobro 25–18 Skagen Carried from Group A"
  expect tab.count(css(".carried-game input")) == 0
  enter_score(tab, "Hobro", "Skive", 20, 21)
  enter_score(tab, "Hobro", "Struer", 20, 19)
  enter_score(tab, "Skagen", "Skive", 30, 20)
  enter_score(tab, "Skagen", "Struer", 30, 20)
  expect rows(tab) == ["Hobro 65–58 4", "Skagen 78–65 4", "Skive 61–60 4", "Struer 49–70 0"]
  expect tab.texts(css("[aria-label='Main 1'] .seat b")) == ["4", "4", "4", "0"]
  tab.click("Edit Group A")
  enter_score(tab, "Skagen", "Hobro", 24, 25)
  tab.click("Edit Main 1")
  expect rows(tab) == ["Skagen 84–65 4", "Hobro 65–64 4", "Skive 61–60 4", "Struer 49–70 0"]
}

test "a carried score shows once its own group is decided" {
  tab = open_plan(won_by_earlier_slots(Format.main_round.plan(), [1]))
  tab.click("Edit Main 1")
  expect carried_games(tab) == [
    "Skagen 20–10 Hobro Carried from Group A",
    "1st in Group B – 2nd in Group B Carried from Group B",
  ]
}

test "the final table counts a carried game once" {
  plan = Format.main_round.plan()
  tab = open_plan(won_by_earlier_slots(plan, plan.stages.keys()))
  expect ranking(tab) == [
    "Skagen", "Aars", "Sæby", "Hobro", "Skive", "Hadsund", "Struer", "Hirtshals", "Løgstør",
    "Thisted", "Lemvig", "Nibe", "Brovst", "Nykøbing",
  ]
  show(tab, "Trial")
  expect [0, 5, 8].map(at => rows(tab)[at])
    == ["1 Skagen 7 140–70", "6 Hadsund 5 70–80", "9 Løgstør 7 120–90"]
  tab.click("Edit Placement")
  expect rows(tab)[0] == "Løgstør 100–50 10"
}

test "playing it out scores only the games that are played" {
  set_time_limit(120s)
  tab = open_main_round()
  show(tab, "Trial")
  tab.click("Play it out")
  expect tab.is_visible("Play it again") and tab.count(css(".rank .seat.team")) == 14
  switch_carrying(tab, "Main 1")
  teams = slots(tab, "Main 1")
  expect tab.value("Goals for {teams[0]} against {teams[1]}") == ""
  show(tab, "Trial")
  expect tab.is_visible("Play the rest")
}

test "a team that comes by a play-off plays its rivals again" {
  tab = open_plan(samples.with_play_off())
  expect figure(tab, "Games") == "9" and figure(tab, "Games a team") == "4–6"
  expect findings(tab) == ["Rivals from Group A could meet again in Play-off."]
  expect late_rematches(tab) == ["Rivals from Group A could meet again in Top."]
}

test "teams and their rest pass through groups with nothing to play" {
  set_time_limit(120s)
  var plan = won_by_earlier_slots(samples.with_idle_groups(), [1])
  for at, game in plan.stages[1].pairings() {
    seats = (game.home, game.away)
    samples.book(edit plan, "Group A", 900 + at / 2 * 100, seats: seats, court: at % 2 + 1)
  }

  samples.book(edit plan, "Final", 1140)
  tab = open_plan(plan)
  expect figure(tab, "Games") == "7" and slots(tab, "Final") == ["Team 1", "Team 2"]
  expect rest_findings(tab) == [
    "1st in Top could get 15 min of rest before Final.",
    "2nd in Top could get 15 min of rest before Final.",
  ]
  expect tab.texts(css(".rest.short")) == ["15′", "15′"]
  tab.click("Edit Top")
  expect tab.is_visible("Every game here is carried, so there's nothing to play.")
  expect carried_games(tab).has("Team 1 20–10 Team 2 Carried from Middle")
  tab.click("Edit Final")
  enter(tab, "Time of Team 1 – Team 2", "11:55")
  expect rest_findings(tab) == []
  fill_times(tab, button: "Redo all times")
  expect rest_findings(tab) == []
}

test "the keyboard switches carrying and undoes it, and Delete there doesn't remove the card" {
  tab = open_main_round()
  tab.click("Edit Main 1")
  tab.press_in("Carry results over", "space")
  expect figure(tab, "Games") == "47"
  tab.press("control+z")
  expect figure(tab, "Games") == "45"
  tab.press("delete")
  expect tab.is_visible("Edit Main 1")
}
