import test_tabs { BrowserTab, css, open_tab, role }
import ./helpers {
  delay, example_row, figure, fill_storage, findings, knockout_row, last_whistle, main_round_row,
  open, open_file, open_timed_main_round, ranking, rename, replaced, replaced_at, show, slots,
  start_with_text, summary, toast,
}
import ./rules/stage { Booking, Score, Stage }

with test_tabs

test "a format keeps the teams' names, and can be undone" {
  tab = open_tab("/")
  show(tab, "Teams")
  tab.click("Remove Skagen")
  tab.type("Name of Hobro", "Viborg")
  open(tab, "Two groups of seven")
  expect summary(tab) == ["14", "51", "7–8", "Wiring is fine, rest not checked"]
  expect slots(tab, "Group A")[0] == "Viborg" and slots(tab, "Group B")[6] == "Skagen"
  tab.click("Undo")
  expect figure(tab, "Teams") == "13" and figure(tab, "Games") == "39"
}

test "a format is held to the games that were asked for" {
  tab = open_tab("/")
  show(tab, "Teams")
  tab.type("Games that everyone should get", "7")
  open(tab, "Four groups")
  expect summary(tab) == ["14", "39", "5–6", "2 to fix"]
  expect tab.value("Games that everyone should get") == "7"
}

test "a small tournament is drawn from an empty board" {
  tab = open_tab("/")
  open(tab, "An empty board")
  expect findings(tab)
    == ["14 teams have nowhere to start.", "Nothing leads to 14 of the final places."]
  tab.click("Add a group to round 1")
  tab.click("Add a match to round 2")
  tab.drag("1st in Group A", "Match 1, slot 1")
  tab.drag("2nd in Group A", "Match 1, slot 2")
  tab.drag("Winner of Match 1", "1st overall")
  expect findings(tab) == [
    "10 teams have nowhere to start.",
    "3rd and 4th in Group A lead nowhere.",
    "Loser of Match 1 leads nowhere.",
    "Nothing leads to 13 of the final places.",
    "Skagen, Hobro, Løgstør and Thisted could play only 4 games.",
    "Rivals from Group A could meet again in Match 1.",
  ]
  expect summary(tab) == ["14", "7", "0–4", "6 to fix"]
}

test "a downloaded tournament opens in another browser, and a damaged one doesn't" {
  home = open_tab("/")
  home.drag("Loser of Bronze match", "4th overall")
  home.click("Download")
  saved = home.downloads()[0]

  hall = open_tab("/", browser: "hall")
  hall.add_file(
    "bad.json",
    "application/json",
    saved.text().replace(`"round":1`, `"round":3`).bytes,
  )
  hall.add_file(saved.name, "application/json", saved.body)
  hall.click("New or open")
  hall.type(css("input[type=file]"), "bad.json")
  expect hall.texts(css("dialog .alert"))
    == ["bad.json isn't a tournament that this page can open."]
  hall.type(css("input[type=file]"), "Limfjord Cup.json")
  expect ranking(hall)[3] == "L Bronze match" and hall.count(role(:dialog)) == 0
}

test "saved text with two teams of one name isn't read, but is once they differ" {
  home = open_tab("/")
  home.click("Download")
  saved = home.downloads()[0].text()

  tab = start_with_text(saved.replace("Hobro", "Skagen"), browser: "hall")
  expect slots(tab, "Group A")[..2] == ["Skagen", "Hobro"] and tab.count(css(".alert")) == 1
  tab.store(:local, "tournament", saved.replace("Hobro", "Viborg"))
  tab.reload()
  expect slots(tab, "Group A")[..2] == ["Skagen", "Viborg"] and tab.count(css(".alert")) == 0
}

test "saved text that can't be read gives the example, and says so" {
  tab = start_with_text("\{oops")
  expect figure(tab, "Teams") == "14"
  expect tab.texts(css(".alert")) == [
    "What was saved in this browser couldn't be read, so this is the example. You can download it from New or open.",
  ]
}

test "saved text that can't be read can still be downloaded after the example has been changed" {
  tab = start_with_text("\{oops")
  tab.click("Add a match to round 4")
  tab.click("New or open")
  tab.click("Download what couldn't be read")
  expect tab.downloads().map(file => file.text()) == ["\{oops"]
}

fn rescued(tab: BrowserTab) -> Text? {
  tab.click("New or open")
  is_offered = tab.is_visible("Download what couldn't be read")
  if is_offered { tab.click("Download what couldn't be read") }
  tab.click("Cancel")
  if is_offered { tab.downloads().last()?.text() } else { none }
}

test "whatever was saved is either shown or offered as it was, before and after a change" {
  set_time_limit(120s)
  sound = json.encode(tournament.Tournament("Cup", :knockout))
  text = each(sound, sound[..500], sound.replace("Hobro", "Skagen"), sound.replace("plan", "draw"))
  expected = if text == sound { none } else { some(text) }
  tab = start_with_text(text)
  expect rescued(tab) == expected
  tab.click("Add a last round")
  tab.reload()
  expect rescued(tab) == expected
}

test "the tournament with the most games is small enough to be opened once it's downloaded" {
  var group = Stage("Group", 16, 1)
  for game in group.pairings() {
    group.book(game, Booking { start: 10_000, court: 12 })
    group.score(game, Score { home: 99, away: 99 })
  }

  var cup = tournament.Tournament("Cup", :blank)
  cup.plan.set_stages(Map.of_pairs(List.filled_by(62, id => (id, group))))

  // A fifth is left for the wires and the names.
  expect json.encode(cup).size < max_file_size * 4 / 5
}

test "what was replaced is listed after a reload, and opens whole" {
  set_time_limit(120s)
  tab = open_tab("/")
  expect replaced(tab) == []
  tab.type("Tournament's name", "Julecup")
  open(tab, "Knockout for every place")
  tab.click("Add a last round")
  open(tab, "Two groups of seven")
  tab.reload()
  expect replaced(tab) == ["Julecup 8 teams, 12 games", "Julecup 14 teams, 39 games"]
  open(tab, replaced_at(2))
  expect summary(tab) == ["14", "39", "5–6", "16:55", "5 to fix"]
  expect replaced(tab) == ["Julecup 14 teams, 51 games", "Julecup 8 teams, 12 games"]
}

test "a file and the example replace too, and identical tournaments are listed once" {
  set_time_limit(120s)
  tab = open_tab("/")
  text = json.encode(tournament.Tournament("Påskecup", :knockout))
  tab.add_file("cup.json", "application/json", text.bytes)
  for _ in 0..2 {
    open_file(tab, "cup.json")
    open(tab, "Open the example")
  }

  expect replaced(tab) == ["Påskecup 8 teams, 12 games", example_row]
}

test "two tabs add to one list" {
  set_time_limit(120s)
  (first, second) = (open_tab("/"), open_tab("/"))
  second.click("New or open")
  open(first, "Knockout for every place")
  second.click("An empty board")
  expect replaced(first) == [knockout_row, example_row]
}

test "one that's chosen from the list goes back on it at Undo, and comes off again at Redo" {
  set_time_limit(120s)
  tab = open_tab("/")
  open(tab, "Knockout for every place")
  tab.click("Add a last round")
  open(tab, replaced_at(1))
  tab.click("Add a last round")
  tab.click("Undo")
  expect replaced(tab) == [knockout_row]
  tab.click("Undo")
  expect figure(tab, "Teams") == "8" and replaced(tab) == [example_row]
  tab.click("Redo")
  expect figure(tab, "Teams") == "14" and replaced(tab) == [knockout_row]

  // Undoing a format lists nothing, and redoing it replaces what's there once more.
  for _ in 0..3 { tab.click("Undo") }
  expect figure(tab, "Teams") == "14" and replaced(tab) == [example_row]
  tab.click("Redo")
  tab.reload()
  expect figure(tab, "Teams") == "8" and replaced(tab) == [example_row]
}

test "choosing from a full list pushes nothing off it, but opening a format does" {
  set_time_limit(120s)
  tab = open_tab("/")
  for name in ["A", "B", "C", "D", "E"] {
    rename(tab, name)
    tab.click("Add a last round")
    open(tab, "Knockout for every place")
  }

  rename(tab, "F")
  open(tab, replaced_at(3))
  expect replaced(tab).map(row => row[..1]) == ["F", "E", "D", "B", "A"]
  open(tab, "Main round")
  expect replaced(tab).map(row => row[..1]) == ["C", "F", "E", "D", "B"]
}

test "the page says when the list can't be kept, and keeps it once there's room" {
  set_time_limit(120s)
  warning = "This browser couldn't keep the list of replaced tournaments."
  tab = open_tab("/")
  tab.set_storage_full(true)
  open(tab, "Knockout for every place")
  expect tab.has_text(css(".work"), warning)
  tab.click("New or open")
  expect tab.has_text(css("dialog"), warning) and not tab.has_text(css("dialog"), "after a reload")
  expect tab.texts(css(".replaced li")) == [example_row]
  tab.click("Cancel")

  tab.set_storage_full(false)
  tab.click("Add a last round")
  expect not tab.has_text(css(".work"), warning)
  tab.reload()
  tab.click("New or open")
  expect tab.texts(css(".replaced li")) == [example_row]
  expect tab.has_text(css("dialog"), "which is then listed here, even after a reload.")
}

test "a larger tournament is chosen from the list in a browser that's nearly full" {
  set_time_limit(120s)
  tab = open_tab("/")
  open(tab, "Knockout for every place")
  tab.click("Add a last round")

  // The example is over 3,000 characters longer than the knockout.
  fill_storage(tab, 1500)
  open(tab, replaced_at(1))
  tab.reload()
  expect figure(tab, "Teams") == "14" and replaced(tab) == [knockout_row]
}

test "a file that's just what's shown is already open, and Undo is left as it was" {
  set_time_limit(120s)
  tab = open_timed_main_round()
  _ = delay(tab, "All courts", "12:30", "45")
  tab.click("Download")
  tab.add_file("copy.json", "application/json", tab.downloads()[0].body)
  tab.click("Edit Final")
  open_file(tab, "copy.json")
  expect toast(tab) == "That's already open." and not tab.has_text(css(".toast"), "Undo")
  expect last_whistle(tab) == "18:40" and replaced(tab) == [example_row]
  expect tab.value("Name") == "Final"
  tab.click("Undo")
  expect last_whistle(tab) == "17:55"
}

test "looking through the formats leaves her tournament first on the list" {
  set_time_limit(120s)
  tab = open_timed_main_round()
  tab.type("Tournament's name", "Julecup")
  for title in [
    "Four groups",
    "Two groups of seven",
    "Knockout for every place",
    "An empty board",
    "Main round",
    "Four groups",
  ] {
    open(tab, title)
  }

  tab.reload()
  expect replaced(tab) == ["Julecup 14 teams, 45 games", example_row]
  open(tab, replaced_at(1))
  expect last_whistle(tab) == "17:55"
}

test "a format with one new name is her work, even once the same format is chosen again" {
  set_time_limit(120s)
  tab = open_tab("/")
  open(tab, "Main round")
  show(tab, "Teams")
  tab.type("Name of Nykøbing", "Viborg")
  open(tab, "Main round")
  expect toast(tab) == "That's already open."
  open(tab, "Knockout for every place")
  open(tab, "Two groups of seven")
  expect replaced(tab) == [main_round_row, example_row]
  open(tab, replaced_at(1))
  expect slots(tab, "Group D")[2] == "Viborg"
}

test "undoing and redoing formats lists none of them" {
  set_time_limit(120s)
  tab = open_tab("/")
  open(tab, "Knockout for every place")
  open(tab, "Main round")
  expect replaced(tab) == [example_row]
  for (button, teams, games) in [
    ("Undo", "8", "12"), ("Undo", "14", "39"), ("Redo", "8", "12"), ("Redo", "14", "45"),
  ] {
    tab.click(button)
    expect figure(tab, "Teams") == teams and figure(tab, "Games") == games
    expect replaced(tab) == [example_row]
  }
}

test "a format is untouched again once its edit is undone, but not once another tab has edited it" {
  set_time_limit(120s)
  tab = open_tab("/")
  open(tab, "Knockout for every place")
  tab.click("Add a last round")
  tab.click("Undo")
  open(tab, "Main round")
  expect replaced(tab) == [example_row]
  open_tab("/").click("Add a last round")
  open(tab, "Four groups")
  expect replaced(tab) == [main_round_row, example_row]
}

test "her work stays on the list when Undo brings back a format that's just like it" {
  set_time_limit(120s)
  tab = open_tab("/")
  open(tab, "Main round")
  tab.type("Tournament's name", "Julecup")
  open(tab, "Four groups")
  open(tab, "Main round")
  open(tab, replaced_at(2))
  expect replaced(tab) == ["Julecup 14 teams, 45 games"]
  tab.click("Undo")
  open(tab, "Four groups")
  expect replaced(tab) == [example_row, "Julecup 14 teams, 45 games"]
}

test "an untouched format counts as her work after a reload, and the dialog says so" {
  set_time_limit(120s)
  start = "What you open takes the place of Limfjord Cup,"
  tab = open_tab("/")
  open(tab, "Knockout for every place")
  tab.click("New or open")
  expect tab.has_text(
    css("dialog"),
    "{start} which won't be listed, since it's a format that you haven't changed.",
  )
  tab.reload()
  tab.click("New or open")
  expect tab.has_text(css("dialog"), "{start} which is then listed here, even after a reload.")
  tab.click("Main round")
  expect replaced(tab) == [knockout_row, example_row]
}
