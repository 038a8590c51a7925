import test_tabs { BrowserTab, css, open_tab, wait }
import ../helpers { ranking }

with test_tabs

fn tap_the_background(tab: BrowserTab) {
  tab.finger_down(css(".board"), 60.0, 580.0)
  tab.finger_up()
}

test "a name is kept when a finger on the background closes its card" {
  tab = open_tab("/")
  tab.click("Edit Final")
  tab.type("Name", "Guldkamp")
  tap_the_background(tab)
  expect ranking(tab)[0] == "W Guldkamp" and tab.is_visible("Checks")
}

test "a name is kept when the tablet is turned" {
  tab = open_tab("/")
  tab.click("Edit Final")
  tab.type("Name", "Guldkamp")
  tab.resize(800, 1280)
  wait(1s)
  expect tab.value("Name") == "Guldkamp"
}

test "a list of new teams is kept while another part of the panel is looked at" {
  tab = open_tab("/")
  tab.click(css("[role=tab]", text: "Teams"))
  tab.type("New teams, one to a line", "Viborg\nIkast")
  tab.click("Edit Group A")
  tab.click("Back")
  expect tab.value("New teams, one to a line") == "Viborg\nIkast"
}
