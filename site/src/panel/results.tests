import test_tabs { BrowserTab, css, open_tab }
import ../helpers { enter, enter_score, is_lit, open_timed_main_round, ranking, rows, show, slots }

with test_tabs

// Group C ends with Brovst, Aars and Sæby, in that order.
fn play_group_c(tab: BrowserTab) {
  tab.click("Edit Group C")
  enter_score(tab, "Aars", "Sæby", 12, 12)
  enter_score(tab, "Aars", "Brovst", 9, 10)
  enter_score(tab, "Sæby", "Brovst", 8, 15)
}

test "a group's scores make its table, and send its teams on" {
  tab = open_tab("/")
  play_group_c(tab)
  expect rows(tab) == ["Brovst 25–17 4", "Aars 21–22 1", "Sæby 20–27 1"]
  expect tab.texts(css("[aria-label='Group C'] .seat b")) == ["1", "1", "4"]
  expect slots(tab, "Quarter 2") == ["Brovst", "2nd in Group D"]
    and slots(tab, "Group E")[2] == "Sæby"

  // The line to first place starts at the third slot.
  expect tab.attribute(css("[aria-label='Group C'] .taken:first-child"), "d")
    == "M1 65C9 65 9 13 18 13"
}

test "half a score counts for nothing, and doesn't show in another card" {
  tab = open_tab("/")
  play_group_c(tab)
  enter(tab, "Goals for Aars against Brovst", "")
  expect slots(tab, "Quarter 2")[0] == "1st in Group C"
    and tab.value("Goals for Brovst against Aars") == "10"
  tab.click("Edit Group D")
  expect tab.value("Goals for Nykøbing against Hadsund") == ""
}

test "the final table adds up a team's games and goals" {
  tab = open_tab("/")
  tab.drag("1st in Group C", "4th overall")
  play_group_c(tab)
  show(tab, "Trial")
  expect rows(tab)[2..4] == ["3 Not settled", "4 Brovst 2 25–17"] and ranking(tab)[3] == "Brovst"
}

test "playing it out ranks everyone, and a click turns the final around" {
  tab = open_tab("/")
  tab.drag("Loser of Bronze match", "4th overall")
  show(tab, "Trial")
  tab.click("Play it out")
  before = ranking(tab)
  expect Set.of(before)
    == Set.of(["A", "B", "C", "D"].flat_map(group => slots(tab, "Group {group}")))
  for at, row in rows(tab) {
    games = if (slots(tab, "Group A") + slots(tab, "Group B")).has(before[at]) { 6 } else { 5 }
    expect row.starts_with("{at + 1} {before[at]} {games} ")
  }

  tab.click("Final, slot {(slots(tab, "Final").find(before[1]) else panic("a finalist")) + 1}")
  expect ranking(tab) == [before[1], before[0]] + before[2..]
  tab.click("1st overall")
  expect tab.count(css(".wire.lit")) == 4 and is_lit(tab, "Winner of Final")
  tab.click("Play it again")
  expect ranking(tab)[2..] != before[2..]
  tab.click("Clear scores")
  expect ranking(tab)[0] == "W Final" and tab.is_disabled("Clear scores")
}

test "a drawn match says that it needs a winner" {
  tab = open_tab("/")
  show(tab, "Trial")
  tab.click("Play it out")
  tab.click("Edit Final")
  finalists = slots(tab, "Final")
  enter_score(tab, finalists[0], finalists[1], 20, 20)
  expect tab.is_visible("A match needs a winner. Add the goals from the shoot-out.")
  expect ranking(tab)[..2] == ["W Final", "L Final"]
  enter_score(tab, finalists[0], finalists[1], 20, 23)
  expect tab.texts(css("[aria-label='Final'] .seat b")) == ["20", "23"]
  expect ranking(tab)[..2] == finalists.reversed()
}

fn skagen_against_thisted(tab: BrowserTab) -> Text {
  tab.click("Edit Group A")
  score = "{tab.value("Goals for Skagen against Thisted")}–{tab.value("Goals for Thisted against Skagen")}"
  show(tab, "Trial")
  score
}

test "a double click on Play the rest keeps the score that was typed, and a later click plays again" {
  set_time_limit(120s)
  tab = open_timed_main_round()
  tab.click("Edit Group A")
  enter_score(tab, "Skagen", "Thisted", 31, 29)
  show(tab, "Trial")
  just_that_score = tab.stored(:local, "tournament")
  tab.double_click("Play the rest")
  expect skagen_against_thisted(tab) == "31–29"
  expect rows(tab).size == 14 and not tab.is_visible("Not settled")
  tab.click("Undo")
  expect tab.stored(:local, "tournament") == just_that_score and tab.is_visible("Not settled")
  tab.click("Redo")
  tab.click("Play it again")
  expect skagen_against_thisted(tab) != "31–29"
}
