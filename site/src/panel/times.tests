import test_tabs { BrowserTab, css, open_tab }
import ../helpers { enter, findings, last_whistle, open, rest_findings, show, toast }

with test_tabs

const seventh = "Loser of 5–8 semi 1 – Loser of 5–8 semi 2"

const too_short =
  "The hall isn't open long enough for one game. It must close by 24:00 on the day that it opens."

fn rest_on(tab: BrowserTab, wire: Str) -> List<Text> { tab.texts(css(".rest[data-from='{wire}']")) }

test "each wire shows its rest, counted from the last game of its group" {
  tab = open_tab("/")
  show(tab, "Times")

  // Group C's last game is at 11:30, and Quarter 2 is at 13:00.
  expect rest_on(tab, "1st in Group C") == ["65′"] and tab.count(css(".rest")) == 36
  enter(tab, "Minutes a game", "40")
  expect rest_on(tab, "1st in Group C") == ["50′"] and last_whistle(tab) == "17:10"
  expect rest_on(tab, "Loser of 5–8 semi 2") == ["-10′"]
}

test "a later time mends a short rest, and a court that's in use is found" {
  tab = open_tab("/")
  tab.click("Edit 7th place")
  enter(tab, "Time of {seventh}", "15.25")
  expect rest_findings(tab) == []
  tab.click("Edit 7th place")
  enter(tab, "Time of {seventh}", "1620")
  tab.type("Court of {seventh}", "Court 1")
  expect rest_findings(tab) == [
    "9th place (16:00) and 7th place (16:20) overlap on court 1.",
    "7th place (16:20) and Final (16:30) overlap on court 1.",
  ]
}

test "a time that's before a feeder's, or isn't a time, is refused" {
  tab = open_tab("/")
  tab.click("Edit 7th place")
  enter(tab, "Time of {seventh}", "14:30")
  expect toast(tab).starts_with("5–8 semi 2 can't feed 7th place unless that starts later.")
  enter(tab, "Time of {seventh}", each("24:00", "25:00"))
  expect toast(tab) == "Write a time as 9:30 or 1415."
  expect tab.value("Time of {seventh}") == "15:00" and tab.is_disabled("Undo")
}

test "a game moves to another day, and can lose its time" {
  tab = open_tab("/")
  tab.click("Edit 7th place")
  tab.type("Day of {seventh}", "Day 2")
  enter(tab, "Time of {seventh}", "9")
  expect last_whistle(tab) == "Day 2, 09:25"
  enter(tab, "Time of {seventh}", "")
  expect rest_findings(tab) == ["1 game has no time, so the rest there isn't checked."]
}

test "times are filled in, cleared, or refused if they can't fit" {
  tab = open_tab("/")
  show(tab, "Times")
  enter(tab, "Minutes of rest", "60")
  enter(tab, "Opens", "8:15")
  tab.click("Redo all times")
  expect tab.count(css(".rest.short")) == 0 and tab.texts("Edit Group A") == ["Group A from 08:15"]
  tab.click("Clear times")
  expect tab.count(css(".rest")) == 0 and not tab.is_visible("Last whistle")
  enter(tab, "Closes", "8:30")
  tab.click("Fill in times")
  expect toast(tab) == too_short
  enter(tab, "Closes", "8:40")
  tab.click("Fill in times")
  expect toast(tab).starts_with("The games don't fit in a week.")
  show(tab, "Checks")
  expect tab.is_visible("Add times to have the breaks checked.") and findings(tab).size == 4
}

test "a new match that follows one on the second day can be given a time, and gets a free court" {
  set_time_limit(120s)
  tab = open_tab("/")
  tab.click("Edit Final")
  tab.type("Day of Winner of Semi-final 1 – Winner of Semi-final 2", "Day 2")
  tab.click("Add a last round")
  tab.click("Add a match to round 5")
  tab.drag("Winner of Final", "Match 1, slot 1")
  tab.click("Edit Match 1")
  tab.type("Day of Winner of Final – Slot 2", "Day 2")
  enter(tab, "Time of Winner of Final – Slot 2", "16:40")
  expect rest_on(tab, "Winner of Final") == ["-15′"]
    and tab.value("Court of Winner of Final – Slot 2") == "2"
}

test "a team that plays twice running in its group is found" {
  tab = open_tab("/")
  tab.click("Edit Group C")
  enter(tab, "Time of Aars – Sæby", "10:00")
  tab.type("Court of Aars – Sæby", "Court 3")
  expect rest_findings(tab)[1..] == ["Sæby gets 5 min of rest between games in Group C."]
}

fn all_starts(tab: BrowserTab) -> List<Text> { tab.texts(css(".stage .title small")) }

test "a hall closes at midnight, and a game may end just then" {
  set_time_limit(120s)
  tab = open_tab("/")
  open(tab, "Knockout for every place")
  show(tab, "Times")
  enter(tab, "Minutes a game", "60")
  enter(tab, "Opens", "23:00")
  enter(tab, "Closes", each("0:00", "24:00"))
  expect tab.value("Closes") == "24:00"
  tab.reload()
  show(tab, "Times")
  expect tab.value("Closes") == "24:00"
  tab.click("Fill in times")
  filled = all_starts(tab)
  expect filled.size == 12 and filled.all(start => start.ends_with("23:00"))
  expect filled.filter(start => start.starts_with("Day")).max() == "Day 5, 23:00"
  expect last_whistle(tab) == "Day 5, 24:00"
  enter(tab, "Minutes a game", "61")
  tab.click("Redo all times")
  expect toast(tab) == too_short and all_starts(tab) == filled
}
