import test_tabs { BrowserTab, css, open_tab }
import ../helpers { enter, figure, findings, pick, ranking, slots, toast }

with test_tabs

test "a match is renamed, but not to nothing" {
  tab = open_tab("/")
  tab.click("Edit Final")
  enter(tab, "Name", "  Guldkamp ")
  expect ranking(tab)[..2] == ["W Guldkamp", "L Guldkamp"]
  enter(tab, "Name", " ")
  expect tab.value("Name") == "Guldkamp"
}

test "a name that's half typed goes to its own card when another is opened" {
  tab = open_tab("/")
  tab.click("Edit Final")
  tab.type("Name", "Guldkamp")
  tab.click("Edit Bronze match")
  expect ranking(tab)[1..3] == ["L Guldkamp", "W Bronze match"]
    and tab.value("Name") == "Bronze match"
}

test "the lists make, swap and cut wires" {
  tab = open_tab("/")
  tab.click("Edit Bronze match")
  pick(tab, "Loser goes to", "4th overall")
  pick(tab, "Winner goes to", "2nd overall")
  expect ranking(tab)[..4] == ["W Final", "W Bronze match", "L Final", "L Bronze match"]
  pick(tab, "Slot 1 is for", "Loser of Semi-final 2")
  expect slots(tab, "Bronze match") == ["L Semi-final 2", "L Semi-final 1"]
  pick(tab, "Slot 2 is for", "Empty")
  pick(tab, "Winner goes to", "Nowhere")
  expect slots(tab, "Bronze match") == ["L Semi-final 2", "Empty"] and ranking(tab)[1] == "Empty"
}

test "a smaller group lets go of its last team and its last place" {
  tab = open_tab("/")
  tab.click("Edit Group A")
  pick(tab, "Size", "3 teams")
  tab.click("Back")
  expect findings(tab)[0] == "Thisted has nowhere to start."
    and findings(tab).has("Group F has 1 empty slot.")
  expect figure(tab, "Games") == "36" and figure(tab, "Games a team") == "0–6"
}

// The cards of the last round, from the top down.
fn deciders(tab: BrowserTab) -> List<Text> {
  names: List<Text> = ["Final", "Bronze match", "5th place", "7th place"]
  names.sorted_by(
    name => tab.bounding_box("Edit {name}").y.to_int() else panic("it's on the screen")
  )
}

test "a card is moved up its round from the keyboard" {
  tab = open_tab("/")
  tab.press_in("Edit Bronze match", "enter")
  tab.press_in("Position", "up")
  expect deciders(tab) == ["Bronze match", "Final", "5th place", "7th place"]
}

test "the lists put a card anywhere that dragging can" {
  set_time_limit(120s)
  tab = open_tab("/")
  tab.click("Edit 9th place")
  for (round, cards) in [(3, 7), (4, 5)] {
    tab.type("Round", "Round {round}")
    for position in 1..=cards {
      tab.type("Position", "{position} of {cards}")
      moved = tab.bounding_box(css(".stage[aria-label='9th place']"))
      column = tab.bounding_boxes(css(".stage")).filter(box => box.x == moved.x)
      expect column.size == cards and column.count(box => box.y < moved.y) == position - 1
    }
  }
}

test "a round that's refused isn't left showing" {
  tab = open_tab("/")
  tab.click("Edit Quarter 1")
  tab.type("Round", "Round 1")
  expect toast(tab) == "Group A can't feed Quarter 1 unless that's in a later round."
  expect tab.value("Round") == "2"
}

test "Delete removes the open card once, but not from inside its name" {
  tab = open_tab("/")
  tab.click("Edit Final")
  tab.press_in("Name", "delete")
  expect tab.count(css(".stage")) == 21
  tab.click("Edit Quarter 1")
  tab.press("delete")
  tab.press("delete")
  expect tab.count(css(".stage")) == 20 and slots(tab, "Semi-final 1")[0] == "Empty"
  tab.click("Undo")
  expect slots(tab, "Semi-final 1")[0] == "W Quarter 1"
}

// What's written in every slot and final place.
fn wiring(tab: BrowserTab) -> List<Text> { tab.texts(css(".seat span")) }

test "looking through a list changes no wire, and Enter makes one change" {
  tab = open_tab("/")
  example = wiring(tab)
  tab.click("Edit Quarter 1")
  tab.focus("Winner goes to")
  for key in ["down", "down", "escape"] { tab.press(key) }
  expect wiring(tab) == example and tab.is_disabled("Undo")

  // It opens at the wire's own slot. After that come the free 4th place, and then the taken slots.
  for key in ["down", "down", "down", "down", "enter"] { tab.press(key) }
  expect slots(tab, "Semi-final 1") == ["W Quarter 2", "W Quarter 3"]
  expect slots(tab, "Semi-final 2") == ["W Quarter 1", "W Quarter 4"] and ranking(tab)[3] == "Empty"
  tab.click("Undo")
  expect wiring(tab) == example and tab.is_disabled("Undo")
}

type Exit = escape | tab | click_elsewhere

// The size is among them because a smaller group loses wires.
test "no keys in a list that can change wires do so, however it's left without a choice" {
  set_time_limit(180s)
  list = each("Slot 2 is for", "2nd goes to", "Size")
  tab = open_tab("/")
  tab.click("Edit Group A")
  (example, shown) = (wiring(tab), tab.texts(list))
  for exit in Exit.all {
    tab.focus(list)
    for key in "delete left right up up down home end space pageup pagedown s 3 delete".words() {
      tab.press(key)
    }

    match exit {
      :escape => tab.press("escape")
      :tab => tab.press("tab")
      :click_elsewhere => tab.click(css(".floating-backdrop"))
    }

    expect tab.is_disabled("Undo") and wiring(tab) == example and tab.texts(list) == shown
  }
}

test "a name is typed to find it in a list, and the list then shows the new wire" {
  tab = open_tab("/")
  tab.click("Edit Quarter 1")
  tab.press_in("Winner goes to", "space")
  for key in "1 0 t h space o".words() { tab.press(key) }
  expect tab.texts("Winner goes to") == ["Semi-final 1, slot 1"] and tab.is_disabled("Undo")
  tab.press("enter")
  expect ranking(tab)[9] == "W Quarter 1" and tab.texts("Winner goes to") == ["10th overall"]
  expect tab.is_focused("Winner goes to")
}
