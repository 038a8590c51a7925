import test_tabs { css, open_tab }
import ../helpers {
  figure, findings, hold, open, open_timed_main_round, ranking, show, slots, toast,
}

with test_tabs

test "a dangling loser is dragged to its rank, which is saved and can be undone" {
  tab = open_tab("/")
  expect ranking(tab)[3] == "Empty" and tab.is_disabled("Undo")
  tab.drag("Loser of Bronze match", "4th overall")
  expect ranking(tab)[3] == "L Bronze match" and tab.count(css(".wire")) == 50
  expect tab.count(css(".wiring")) == 0
  tab.press("ctrl+z")
  expect ranking(tab)[3] == "Empty"
  tab.click("Redo")
  tab.reload()
  expect ranking(tab)[3] == "L Bronze match"
}

test "a wire is drawn from the keyboard, and only later slots are offered" {
  tab = open_tab("/")
  tab.press_in("Loser of Bronze match", "enter")
  expect tab.count(css(".stage .seat.open")) == 0 and tab.count(css(".rank .seat.open")) == 14
  tab.press_in("4th overall", "enter")
  expect ranking(tab)[3] == "L Bronze match"
}

test "a wire to an earlier round is refused with a reason, and stays in hand" {
  tab = open_tab("/")
  tab.click("Loser of Bronze match")
  tab.click("Quarter 1, slot 2")
  expect toast(tab) == "Bronze match can't feed Quarter 1 unless that's in a later round."
  expect slots(tab, "Quarter 1") == ["1st in Group A", "2nd in Group B"] and tab.is_disabled("Undo")
  tab.click("4th overall")
  expect ranking(tab)[3] == "L Bronze match"
}

test "a wire to a later round that starts earlier is refused too" {
  tab = open_tab("/")
  tab.drag("1st in Group F", "Semi-final 1, slot 1")
  expect toast(tab).starts_with("Group F can't feed Semi-final 1 unless that starts later.")
  expect tab.is_disabled("Undo")
}

test "dragging a team onto another swaps them" {
  tab = open_tab("/")
  tab.drag("Group A, slot 1", "Group C, slot 2")
  expect slots(tab, "Group A")[0] == "Sæby" and slots(tab, "Group C")[1] == "Skagen"
  expect toast(tab) == "Swapped. Sæby now goes to Group A, slot 1."
}

test "a wire that can't be swapped is left leading nowhere, and the page says so" {
  tab = open_tab("/")
  open(tab, "Knockout for every place")
  tab.drag("Winner of Quarter 1", "1st overall")
  expect toast(tab) == "Winner of Final now leads nowhere."
  expect findings(tab)[..3] == [
    "Winner of Final leads nowhere.",
    "Semi-final 1 has 1 empty slot.",
    "Skagen and Hobro could play only 1 game.",
  ]
}

test "a card or a team that's dragged shows as its name at the pointer, until Escape" {
  tab = open_tab("/")
  for (piece, name, landing_lines) in [
    ("Edit 9th place", "9th place", 1), ("Group A, slot 1", "Skagen", 0),
  ] {
    tab.hover(piece)
    tab.pointer_down()
    tab.point_at("Edit 7th place", 30.0, 10.0)
    expect tab.texts(css(".dragged-name")) == [name] and tab.count(css(".landing")) == landing_lines
    expect tab.bounding_box(css(".dragged-name")).overlaps(tab.bounding_box("Edit 7th place"))
    tab.press("escape")
    tab.pointer_up()
    expect tab.count(css(".dragged-name, .landing")) == 0 and tab.is_disabled("Undo")
  }
}

test "a drag that's ended by Escape, or over nothing, changes nothing" {
  tab = open_tab("/")
  tab.hover("Loser of Bronze match")
  tab.pointer_down()
  tab.point_at("4th overall", 30.0, 10.0)
  expect tab.count(css(".in-hand")) == 1
  tab.press("escape")
  tab.pointer_up()
  tab.drag("Winner of Final", css(".top h1"))
  tab.drag("Winner of Final", "Loser of Final")
  expect tab.is_disabled("Undo") and tab.count(css(".wiring")) == 0 and toast(tab) == ""
}

test "a click that slips just off the edge of a title, a slot or a place still counts" {
  set_time_limit(120s)
  (piece, outcome) = each(
    ("Edit Final", Text("Remove Final")),
    ("Final, slot 1", "Remove Final"),
    ("Winner of Final", "Cut wire"),
  )
  tab = open_tab("/")
  edge = tab.bounding_box(piece).height
  tab.point_at(piece, 20.0, edge - 1.0)
  tab.pointer_down()
  tab.point_at(piece, 20.0, edge + 1.5)
  tab.pointer_up()
  expect tab.is_visible(outcome)
}

test "a finger draws a wire, unless it's interrupted or a second finger joins it" {
  tab = open_tab("/")
  tab.finger_down("Loser of Bronze match", 20.0, 8.0)
  tab.finger_move("4th overall", 30.0, 10.0)
  tab.cancel_touch()
  tab.finger_down("Loser of Bronze match", 20.0, 8.0)
  tab.finger_move("4th overall", 30.0, 10.0)
  tab.finger_down("Winner of Quarter 1", 20.0, 8.0, finger: 2)
  tab.finger_up()
  tab.finger_up(finger: 2)
  expect tab.is_disabled("Undo")
  tab.finger_down("Loser of Bronze match", 20.0, 8.0)
  tab.finger_move("4th overall", 30.0, 10.0)
  tab.finger_up()
  expect ranking(tab)[3] == "L Bronze match"
}

test "two tabs share their changes, and neither can undo the other's" {
  (first, second) = (open_tab("/"), open_tab("/"))
  first.drag("Loser of Bronze match", "4th overall")
  second.drag("Group A, slot 1", "Group C, slot 2")
  expect ranking(second)[3] == "L Bronze match" and slots(first, "Group A")[0] == "Sæby"
  expect first.is_disabled("Undo")
}

test "a wire that's clicked says where it goes, and can be cut" {
  tab = open_tab("/")
  tab.click(css("[data-from='Winner of Final'] .grip"))
  expect tab.has_text(css(".hint"), "Winner of Final goes to 1st overall.")
  tab.click("Cut wire")
  expect ranking(tab)[0] == "Empty"
  tab.click("Winner of Quarter 1")
  expect tab.has_text(css(".hint"), "goes to Semi-final 1, slot 1, with 35 min of rest.")
  tab.press("delete")
  expect slots(tab, "Semi-final 1") == ["Empty", "W Quarter 3"]
}

test "a click on the background lets go of a wire, but a pan doesn't" {
  tab = open_tab("/")
  tab.click("Loser of Bronze match")
  tab.point_at(css(".board"), 60.0, 580.0)
  tab.pointer_down()
  tab.point_at(css(".board"), 60.0, 560.0)
  tab.pointer_up()
  expect tab.count(css(".wiring")) == 1
  tab.pointer_down()
  tab.pointer_up()
  expect tab.count(css(".wiring")) == 0
}

test "a wire that's dropped on the side panel doesn't land on what's hidden under it" {
  tab = open_tab("/")
  tab.click("Zoom in")
  tab.hover("Loser of Bronze match")
  tab.pointer_down()
  tab.point_at("4th overall", 100.0, 10.0)
  tab.pointer_up()
  expect tab.is_disabled("Undo")
}

test "a held Delete cuts just the wire in hand, and a second press removes the card" {
  set_time_limit(120s)
  tab = open_timed_main_round()
  show(tab, "Checks")
  tab.click("Edit Final")
  tab.click("Winner of Bronze match")
  hold(tab, "delete")
  expect figure(tab, "Games") == "45" and tab.value("Name") == "Final"
  tab.press("delete")
  expect figure(tab, "Games") == "44" and not tab.is_visible("Edit Final")
  tab.click("Undo")
  expect findings(tab) == ["Winner of Bronze match leads nowhere.", "Nothing leads to 3rd overall."]
}
