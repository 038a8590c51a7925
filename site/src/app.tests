import test_tabs { BrowserTab, css, open_tab, wait }
import ./helpers {
  figure, fill_times, findings, holds, last_whistle, open, pick, ranking, show, verdict,
}

with test_tabs

test "the example is drawn with its teams, its later slots and its wires" {
  tab = open_tab("/")
  expect tab.count(css(".stage")) == 21 and tab.count(css(".rank")) == 14
  expect tab.texts(css("[aria-label='Group C'] .seat")) == ["Aars", "Sæby", "Brovst"]
  expect tab.texts(css("[aria-label='Group E'] .seat"))
    == ["3rd in Group A", "4th in Group B", "3rd in Group C"]
  expect tab.count(css(".wire")) == 49
  expect tab.count(css(".wire.loser")) == 14
    and tab.count(css(".wire.loser[data-from^=Loser]")) == 14
}

// README.md gives these steps as its example.
test "the example is mended, timed and played out" {
  set_time_limit(120s)
  tab = open_tab("/")
  expect verdict(tab) == "5 to fix"
  tab.drag("Loser of Bronze match", "4th overall")
  expect verdict(tab) == "3 to fix"
  tab.drag("Winner of Quarter 2", "Semi-final 1, slot 2")
  expect verdict(tab) == "2 to fix"
  expect findings(tab) == [
    "Winner of Quarter 2 could get 5 min of rest before Semi-final 1.",
    "Loser of 5–8 semi 2 could get 5 min of rest before 7th place.",
  ]
  fill_times(tab, button: "Redo all times")
  expect verdict(tab) == "Nothing to fix" and last_whistle(tab) == "16:55"
  show(tab, "Trial")
  tab.click("Play it out")
  expect tab.count(css(".rank .seat.team")) == 14 and Set.of(ranking(tab)).size == 14
}

fn is_all_in_sight(tab: BrowserTab) -> Bool {
  frame = tab.bounding_box(css(".board"))
  tab.bounding_boxes(css(".stage, .rank")).all(box => holds(frame, box))
}

test "wires are drawn from their places to their slots" {
  tab = open_tab("/")
  for (from, to) in [
    ("4th in Group A", "Group F, slot 1"), ("Loser of 9th place", "10th overall"),
  ] {
    wire = tab.bounding_box(css("[data-from='{from}'] .line"))
    (place, slot) = (tab.bounding_box(from), tab.bounding_box(to))
    expect (wire.x - place.x - place.width).abs() < 4.0
      and (wire.y - place.y - place.height / 2.0).abs() < 4.0
    expect (wire.x + wire.width - slot.x).abs() < 4.0
      and (wire.y + wire.height - slot.y - slot.height / 2.0).abs() < 4.0
  }
}

test "wiring still lands true after a pan and a zoom, and Show all brings everything back" {
  tab = open_tab("/")
  expect is_all_in_sight(tab)
  tab.click("Zoom in")
  tab.scroll_by(css(".board"), 300.0, -100.0)
  tab.press_in(css(".board"), "right")
  expect not is_all_in_sight(tab)
  tab.drag("Loser of Bronze match", "4th overall")
  expect ranking(tab)[3] == "L Bronze match"
  tab.click("Show all")
  expect is_all_in_sight(tab)
}

test "on a phone, the panel is under the board and nothing spills" {
  tab = open_tab("/")
  tab.resize(390, 800)
  wait(1s)
  expect tab.bounding_box(css(".side-panel")).y > tab.bounding_box(css(".board")).y
  expect is_all_in_sight(tab)
  for name in ["Checks", "Teams", "Times", "Trial"] {
    show(tab, name)
    expect not tab.overflows_horizontally(css("html, .top, .summary, .content"))
  }
}

test "a width that was given to the panel doesn't become its height when the tablet is turned" {
  tab = open_tab("/")
  tab.press_in(css("[role=separator]"), "home")
  expect tab.bounding_box(css(".work")).width < 330.0
  tab.resize(800, 1280)
  wait(1s)
  expect (tab.bounding_box(css(".work")).height - tab.bounding_box(css(".side-panel")).height).abs()
    < 2.0
}

test "random clicking and typing never breaks the page" {
  set_time_limit(180s)
  open_tab("/").run_random_steps(80)
}

test "the largest tournament can be drawn, timed and played" {
  set_time_limit(180s)
  tab = open_tab("/")
  open(tab, "An empty board")
  show(tab, "Teams")
  tab.focus("New teams, one to a line")
  tab.paste("New teams, one to a line", List.filled_by(50, at => "Hold {at}").join("\n"))
  tab.click("Add 50 teams")
  for name in ["A", "B", "C", "D"] {
    tab.click("Add a group to round 1")
    tab.click("Edit Group {name}")
    pick(tab, "Size", "16 teams")
  }

  show(tab, "Times")
  tab.type("Courts", "12")
  tab.click("Fill in times")
  show(tab, "Trial")
  tab.click("Play it out")
  expect ["Teams", "Games", "Games a team"].map(label => figure(tab, label)) == ["64", "480", "15"]
  expect tab.count(css(".taken")) == 64
  expect last_whistle(tab).starts_with("Day 2")
}
