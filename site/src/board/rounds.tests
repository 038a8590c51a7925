import test_tabs { BrowserTab, css, open_tab }
import ../helpers { findings, slots, toast }

with test_tabs

fn left_of(tab: BrowserTab, stage: Str) -> F64 { tab.bounding_box("Edit {stage}").x }

test "a new match is empty and loose, and can be wired in" {
  tab = open_tab("/")
  tab.click("Add a match to round 4")
  expect findings(tab).has("Winner and Loser of Match 1 lead nowhere.")
  expect findings(tab).has("Match 1 has 2 empty slots.")
  tab.drag("Winner of 9th place", "Match 1, slot 2")
  expect slots(tab, "Match 1") == ["Empty", "W 9th place"]
}

test "a card is dragged to another round, but not to that of its feeders" {
  tab = open_tab("/")
  tab.drag("Edit 9th place", "Loser of 7th place")
  expect left_of(tab, "9th place") == left_of(tab, "Final")
  expect tab.bounding_box("Edit 9th place").y > tab.bounding_box("Edit 7th place").y
  tab.drag("Edit Final", "Edit Semi-final 2")
  expect toast(tab) == "Semi-final 1 can't feed Final unless that's in a later round."
  expect left_of(tab, "Final") > left_of(tab, "Semi-final 2")
}

test "a round is added, and removed while it's empty" {
  tab = open_tab("/")
  tab.click("Round 1")
  expect tab.is_disabled("Remove this empty round")
  tab.click("Add a round after")
  expect tab.count(css(".vacant")) == 1 and tab.is_visible("Round 5")
  tab.click("Round 2")
  tab.click("Remove this empty round")
  expect tab.count(css(".vacant")) == 0 and not tab.is_visible("Round 5")
  tab.click("Add a last round")
  expect tab.bounding_box(css(".vacant")).x > left_of(tab, "Final")
}
