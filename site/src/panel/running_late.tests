import test_tabs { BrowserTab, css, open_tab }
import ../helpers {
  delay, enter, findings, last_whistle, open_timed_main_round, rows, show, toast, verdict,
}

with test_tabs

const final = "Winner of Semi-final 1 – Winner of Semi-final 2"

fn set_final(tab: BrowserTab, day: Str, time: Str) {
  tab.click("Edit Final")
  tab.type("Day of {final}", day)
  enter(tab, "Time of {final}", time)
}

// The times that these cards show on the board.
fn starts(tab: BrowserTab, cards: [Str]) -> List<Text> {
  cards.flat_map(card => tab.texts(css(".stage[aria-label='{card}'] .title small")))
}

// The timetable's rows, without their numbers.
fn listed_games(tab: BrowserTab) -> List<Text> {
  tab.click("Timetable")
  games = tab.texts(css("dialog tbody tr")).map(row => Text(row.cut(' ').1 else ""))
  tab.click("Close")
  games
}

test "a lunch break moves the afternoon, as one step that's undone, saved and downloaded" {
  set_time_limit(120s)
  tab = open_timed_main_round()
  before = listed_games(tab)
  expect tab.texts(css(".running-late option:checked")) == ["All courts", "Day 1"]
  expect delay(tab, "All courts", "12:30", "45") == "27 games moved 45 min later."
  expect starts(tab, ["Main 1", "Final"]) == ["from 13:15", "18:15"]
  expect last_whistle(tab) == "18:40" and verdict(tab) == "Nothing to fix"
  after = listed_games(tab)
  expect after.any(game => game.starts_with("12:00") and game.ends_with("Hadsund Nykøbing"))
  tab.click("Undo")
  expect last_whistle(tab) == "17:55" and listed_games(tab) == before
  tab.click("Redo")
  expect last_whistle(tab) == "18:40"
  tab.reload()
  expect last_whistle(tab) == "18:40" and listed_games(tab) == after
  tab.click("Timetable")
  tab.click("CSV")
  expect tab.downloads()[0].text().contains(",18:15,1,Final,")
}

test "a whole day moves past closing time, and keeps its results" {
  set_time_limit(120s)
  tab = open_timed_main_round()
  show(tab, "Trial")
  tab.click("Play it out")
  final_table = rows(tab)
  expect delay(tab, "All courts", "9:00", "180") == "45 games moved 180 min later."
  expect listed_games(tab)[0].starts_with("12:00") and tab.value("Closes") == "20:00"
  expect last_whistle(tab) == "20:55" and verdict(tab) == "Nothing to fix"
  show(tab, "Trial")
  expect rows(tab) == final_table and final_table.size == 14
}

test "one court runs late, and the short rest that comes of it is found" {
  set_time_limit(120s)
  tab = open_timed_main_round()
  expect delay(tab, "Court 1", "15:30", "20") == "5 games moved 20 min later."
  expect starts(tab, ["Semi-final 2", "Bronze match", "Final", "5th place"])
    == ["15:50", "16:50", "17:50", "15:30"]
  show(tab, "Checks")
  expect findings(tab) == ["4th in Group B gets 15 min of rest between games in Placement."]
}

test "a delay that moves no game is nothing to undo, and leaves Redo as it was" {
  set_time_limit(120s)
  tab = open_timed_main_round()
  before = listed_games(tab)
  expect delay(tab, "Court 2", "17:00", "10") == "1 game moved 10 min later."
  after = listed_games(tab)
  expect after.filter(game => not before.has(game)).map(game => game[..7]) == ["17:10 2"]
  expect delay(tab, "Court 2", "17:11", "10") == "No games to move."
  tab.click("Undo")
  expect listed_games(tab) == before
  expect delay(tab, "Court 12", "9:00", "10") == "No games to move."
  tab.click("Redo")
  expect listed_games(tab) == after
}

test "games that have no time don't get one" {
  set_time_limit(120s)
  tab = open_timed_main_round()
  tab.click("Edit Main 1")
  tab.click("Carry results over")
  expect delay(tab, "All courts", "12:30", "45") == "27 games moved 45 min later."
  show(tab, "Checks")
  expect findings(tab).has("2 games have no time, so the rest there isn't checked.")
}

test "only the chosen day's games move" {
  set_time_limit(120s)
  tab = open_timed_main_round()
  set_final(tab, "Day 2", "10:00")
  expect delay(tab, "All courts", "16:00", "30") == "7 games moved 30 min later."
  expect starts(tab, ["Bronze match", "Final"]) == ["17:00", "Day 2, 10:00"]
  expect delay(tab, "All courts", "0:00", "15", day: "Day 2") == "1 game moved 15 min later."
  expect starts(tab, ["Bronze match"]) == ["17:00"] and last_whistle(tab) == "Day 2, 10:40"
}

test "a game moves past midnight, but not past Day 7" {
  set_time_limit(120s)
  tab = open_timed_main_round()
  set_final(tab, "Day 1", "23:30")
  expect delay(tab, "Court 1", "23:00", "45") == "1 game moved 45 min later."
  expect starts(tab, ["Final"]) == ["Day 2, 00:15"]
  set_final(tab, "Day 7", "23:30")
  expect delay(tab, "Court 1", "23:00", "30", day: "Day 7")
    == "No games were moved, since one would start after Day 7."
  expect starts(tab, ["Final"]) == ["Day 7, 23:30"]
}

test "a missing or invalid entry moves nothing, even just after a delay that worked" {
  set_time_limit(120s)
  tab = open_timed_main_round()
  if each(false, true) {
    expect delay(tab, "All courts", "12:30", "45").starts_with("27 games")
  }

  before = listed_games(tab)
  for minutes in ["0", "181", "-5", "2.5", ""] {
    expect delay(tab, "All courts", "12:30", minutes)
      == "Enter a whole number of minutes from 1 to 180."
  }

  for time in ["", "25:00", "noon"] {
    expect delay(tab, "All courts", time, "45") == "Write the time to delay from, as 9:30 or 1415."
  }

  expect listed_games(tab) == before and not tab.is_disabled("Delay games")
  tab.click("Clear times")
  expect tab.is_disabled("Delay games")
}

test "nothing moves if a game would catch up with one that it feeds on another court" {
  set_time_limit(120s)
  tab = open_timed_main_round()
  before = listed_games(tab)
  expect delay(tab, "Court 1", "12:30", "180").starts_with("Main 1 can't feed Semi-final 1 unless")
  expect listed_games(tab) == before
  tab.click("Undo")
  expect not tab.is_visible("Last whistle")
}

test "Enter sends the form, two tabs' delays add up, and the help explains it" {
  set_time_limit(120s)
  tab = open_timed_main_round()
  other = open_tab("/")
  show(other, "Times")
  other.type("From time", "1230")
  other.type("Minutes later", "5")
  expect delay(tab, "All courts", "12:30", "45") == "27 games moved 45 min later."
  other.press_in("Minutes later", "enter")
  expect toast(other) == "27 games moved 5 min later."
  expect last_whistle(tab) == "18:45" and last_whistle(other) == "18:45"
  tab.click("Help")
  expect tab.has_text(css("dialog"), "use Running late in Times")
}

test "a double click delays once, and a later click delays again" {
  set_time_limit(120s)
  tab = open_timed_main_round()
  tab.type("From time", "12:30")
  tab.type("Minutes later", "45")
  tab.double_click("Delay games")
  expect last_whistle(tab) == "18:40"
  expect tab.texts(css(".toast", showing: "moved")) == ["27 games moved 45 min later. ×"]
  tab.click("Undo")
  expect last_whistle(tab) == "17:55"
  tab.click("Redo")
  tab.click("Delay games")
  expect last_whistle(tab) == "19:25"
}

test "a game's editor and the form offer the same days and courts, and the last of each works" {
  set_time_limit(120s)
  days = List.filled_by(7, at => "Day {at + 1}")
  courts = List.filled_by(12, at => "Court {at + 1}")
  tab = open_timed_main_round()
  expect tab.texts(css(".running-late option")) == [Text("All courts")] + courts + days
  tab.click("Edit Final")
  expect tab.texts(css(".when option")) == days + courts
  tab.type("Day of {final}", "Day 7")
  tab.type("Court of {final}", "Court 12")
  expect last_whistle(tab) == "Day 7, 17:55"
  expect delay(tab, "Court 12", "17.30", "180", day: "Day 7") == "1 game moved 180 min later."
  expect last_whistle(tab) == "Day 7, 20:55"
  tab.click("Edit Final")
  expect tab.texts(css(".when option:checked")) == ["Day 7", "Court 12"]
}
