import test_tabs { BrowserTab, open_tab }
import ./helpers { figure, hold }

with test_tabs

// What's saved and what's shown after the keys, which start with this card open and wire in hand.
fn outcome(browser: Str, card: Str?, wire: Str?, keys: fn(BrowserTab)) -> (Text?, Text) {
  tab = open_tab("/", browser: browser)
  if card is some(name) { tab.click("Edit {name}") }
  if wire is some(name) { tab.click(name) }
  keys(tab)
  (tab.stored(:local, "tournament"), tab.screen())
}

test "a held Delete does just what one press of it does, whatever is open or in hand" {
  set_time_limit(120s)
  card: Str? = each(none, "Final")
  wire: Str? = each(none, "Winner of Final", "Loser of Bronze match")
  expect outcome("held", card, wire, tab => hold(tab, "delete"))
    == outcome("pressed", card, wire, tab => tab.press("delete"))
}

test "Undo and Redo go on while their keys are held" {
  tab = open_tab("/")
  for _ in 0..5 { tab.click("Add a match to round 4") }
  tab.key_down("ctrl")
  hold(tab, "z")
  expect figure(tab, "Games") == "40"
  tab.key_down("shift")
  hold(tab, "z")
  expect figure(tab, "Games") == "44"
}
