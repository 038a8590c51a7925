import test_tabs { BrowserTab, css, open_tab }
import ../helpers { enter, figure, findings, is_lit, pick, ranking, show, slots, toast }

with test_tabs

fn open_teams() -> BrowserTab {
  tab = open_tab("/")
  tab.drag("Loser of Bronze match", "4th overall")
  show(tab, "Teams")
  tab
}

test "each team shows its games, and those that get too few are found" {
  tab = open_teams()
  expect tab.texts(css(".teams .games"))
    == List.filled(8, Text("6 games")) + List.filled(6, Text("5 games"))
  tab.type("Games that everyone should get", "6")
  show(tab, "Checks")
  expect findings(tab)[0]
    == "Aars, Sæby, Brovst, Hadsund, Hirtshals and Nykøbing could play only 5 games."
}

test "teams that could finish with too few games are still found while a wire is loose" {
  tab = open_teams()
  tab.type("Games that everyone should get", "6")
  show(tab, "Checks")
  tab.click("Winner of Final")
  tab.click("Cut wire")
  short = "Aars, Sæby, Brovst, Hadsund, Hirtshals and Nykøbing could play only 5 games."
  expect findings(tab).has(short)

  // The ways that are lit are those that end in the ranking.
  tab.click(short)
  expect is_lit(tab, "Loser of Final") and is_lit(tab, "1st in Group C")
}

test "following a team shows its shortest and longest paths" {
  tab = open_teams()
  tab.drag("3rd in Group C", "14th overall")
  tab.click("Follow Aars")
  expect tab.texts(css(".paths dd")) == [
    "2 games: 3rd in Group C",
    "5 games: 1st in Group C → Winner of Quarter 2 → Winner of Semi-final 2 → Winner of Final",
    "1st to 14th",
  ]
  expect is_lit(tab, "Loser of Quarter 4") and not is_lit(tab, "Loser of Quarter 1")
  expect tab.texts("Follow Aars") == ["2–5 games"]
}

test "a team that's removed frees its slot and the last rank, and a new one takes the slot" {
  tab = open_teams()
  tab.click("Remove Hobro")
  expect slots(tab, "Group A")[1] == "Empty" and ranking(tab).size == 13
  tab.type("New teams, one to a line", " Viborg \n\nIkast\n")
  tab.click("Add 2 teams")
  expect slots(tab, "Group A")[1] == "Viborg" and figure(tab, "Teams") == "15"
  expect tab.texts("Follow Ikast") == ["0 games"] and tab.value("New teams, one to a line") == ""
}

test "a name that's taken is refused, and what was typed for new teams stays" {
  tab = open_teams()
  enter(tab, "Name of Hobro", "Skagen")
  expect toast(tab) == "Two teams can't have the same name."
    and tab.value("Name of Hobro") == "Hobro"
  tab.type("New teams, one to a line", "Viborg\nViborg")
  tab.click("Add 2 teams")
  expect figure(tab, "Teams") == "14" and tab.value("New teams, one to a line") == "Viborg\nViborg"
  enter(tab, "Name of Hobro", "Hobro IK")
  expect slots(tab, "Group A")[1] == "Hobro IK"
}

test "a club's long name isn't cut short" {
  tab = open_teams()
  enter(tab, "Name of Skagen", "Bjerringbro-Silkeborg Håndbold U15 Drenge 1")
  expect slots(tab, "Group A")[0] == "Bjerringbro-Silkeborg Håndbold U15 Drenge 1"
}

test "a new team gets the slot that was emptied for it" {
  tab = open_tab("/")
  tab.click("Edit Group A")
  pick(tab, "Slot 2 is for", "Empty")
  show(tab, "Teams")
  tab.type("New teams, one to a line", "Viborg")
  tab.click("Add team")
  expect slots(tab, "Group A") == ["Skagen", "Viborg", "Løgstør", "Thisted"]
  show(tab, "Checks")
  expect findings(tab)[0] == "Hobro has nowhere to start."
}
