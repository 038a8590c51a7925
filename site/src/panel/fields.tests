import test_tabs { BrowserTab, css, open_tab, wait }
import ../helpers { ranking, show, side_tab, start_with }
import ../rules/edits
import ../rules/example

with test_tabs

fn tap_the_background(tab: BrowserTab) {
  tab.finger_down(css(".board"), 60.0, 580.0)
  tab.finger_up()
}

test "a name is kept when a finger on the background closes its card" {
  tab = open_tab("/")
  tab.click("Edit Final")
  tab.type("Name", "Guldkamp")
  tap_the_background(tab)
  expect ranking(tab)[0] == "W Guldkamp" and tab.is_visible("Checks")
}

test "Escape closes a card, and drops the name that was being typed" {
  tab = open_tab("/")
  tab.click("Edit Final")
  tab.type("Name", "Guldkamp")
  tab.press("escape")
  expect ranking(tab)[0] == "W Final" and tab.is_visible("Checks")
}

test "a name is kept when the tablet is turned" {
  tab = open_tab("/")
  tab.click("Edit Final")
  tab.type("Name", "Guldkamp")
  tab.resize(800, 1280)
  wait(1s)
  expect tab.value("Name") == "Guldkamp"
}

test "a list of new teams is kept while another part of the panel is looked at" {
  tab = open_tab("/")
  show(tab, "Teams")
  tab.type("New teams, one to a line", "Viborg\nIkast")
  tab.click("Edit Group A")
  tab.click("Back")
  expect tab.value("New teams, one to a line") == "Viborg\nIkast"
}

// One field of each kind, what to click to get to it, and something to type in it.
data Entry { opener: Text, field: Text, text: Text }

fn entries() -> List<Entry> {
  (card, teams, times) = (css("[data-hue='3'] .title"), side_tab("Teams"), side_tab("Times"))
  [
    Entry { opener: card, field: "Tournament's name", text: "Påskecup" },
    Entry { opener: card, field: "Name", text: "Pulje C" },
    Entry { opener: card, field: "Time of Aars – Sæby", text: "10:05" },
    Entry { opener: card, field: "Goals for Aars against Sæby", text: "31" },
    Entry { opener: teams, field: css(".teams li:first-child input"), text: "Viborg" },
    Entry { opener: teams, field: "Games that everyone should get", text: "7" },
    Entry { opener: teams, field: "New teams, one to a line", text: "Ikast" },
    Entry { opener: times, field: "Minutes of rest", text: "45" },
    Entry { opener: times, field: "Opens", text: "08:15" },
  ]
}

type Interruption = touch | turn | reload

test "what's typed in any field is there at the next visit, whatever interrupted it" {
  set_time_limit(180s)
  interruption = each(Interruption.all)
  tab = start_with(edits.apply(example.limfjord_cup(), :play_out(1, false)))
  for entry in entries() {
    tab.click(entry.opener)
    tab.type(entry.field, entry.text)
    match interruption {
      :touch => tap_the_background(tab)
      :turn => {
        tab.resize(800, 1280)
        tab.resize(1280, 800)
      }
      :reload => {}
    }

    tab.reload()
    tab.click(entry.opener)
    expect tab.value(entry.field) == entry.text
    tab.reload()
  }
}

test "each field for a name takes all of it, however long, and the page still fits a phone" {
  name = "Håndboldklubben ".repeat(each(3, 20)) + "2"
  tab = open_tab("/")
  tab.resize(390, 800)
  show(tab, "Teams")
  for field in [Text("Tournament's name"), css(".teams li:first-child input"), "Name"] {
    if field == "Name" { tab.click("Edit Group A") }
    tab.type(field, "")
    tab.paste(field, name)
    tab.press("enter")
    expect tab.value(field) == name
    expect not tab.overflows_horizontally(css("html, .top, .summary, .content"))
  }
}
