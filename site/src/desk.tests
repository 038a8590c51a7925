import test_tabs { BrowserTab, css, open_tab }
import ./helpers { slots, toast }

with test_tabs

fn stored(tab: BrowserTab) -> Text {
  tab.stored(:local, "tournament") else panic("something has been saved")
}

// Another tab renames Hobro, and this one misses it, as a tab that the browser has frozen does.
fn miss_a_change(tab: BrowserTab) {
  tab.store(:local, "tournament", stored(tab).replace("Hobro", "Viborg"), is_heard: false)
}

test "Undo doesn't erase a change from another tab that this one missed" {
  tab = open_tab("/")
  tab.drag("Loser of Bronze match", "4th overall")
  miss_a_change(tab)
  tab.click("Undo")
  tab.reload()
  expect slots(tab, "Group A")[1] == "Viborg"
}

type Deed = undo | redo | change_a_setting | remove_a_card | start_over

fn carry_out(tab: BrowserTab, deed: Deed) {
  match deed {
    :undo => tab.click("Undo")
    :redo => tab.click("Redo")
    :change_a_setting => {
      tab.click(css("[role=tab]", text: "Times"))
      tab.type("Courts", "5")
    }
    :remove_a_card => {
      tab.click("Edit Final")
      tab.click("Remove Final")
    }
    :start_over => {
      tab.click("New or open")
      tab.click("Open the example")
    }
  }
}

test "a tab that's behind saves nothing, but says so and catches up" {
  set_time_limit(120s)
  tab = open_tab("/")
  tab.drag("Loser of Bronze match", "4th overall")
  tab.click("Add a match to round 4")
  tab.click("Undo")
  miss_a_change(tab)
  theirs = stored(tab)
  carry_out(tab, each(Deed.all))
  expect stored(tab) == theirs and slots(tab, "Group A")[1] == "Viborg"
  expect tab.stored(:local, "replaced tournaments") is none
  expect toast(tab).starts_with("This was changed in another tab.")
  expect tab.is_disabled("Undo") and tab.is_disabled("Redo")
  tab.click("Add a match to round 4")
  expect stored(tab).contains("Viborg") and stored(tab).contains("Match 1")
}

test "while the browser can't save, changes still add up and can be undone" {
  tab = open_tab("/")
  tab.click("Add a match to round 4")
  tab.set_storage_full(true)
  tab.click("Add a match to round 4")
  tab.click("Add a match to round 4")
  tab.click("Undo")
  expect tab.count(css(".stage")) == 23 and not stored(tab).contains("Match 2")
  expect tab.has_text(css("body"), "Your changes couldn't be saved on this device.")
  tab.set_storage_full(false)
  tab.click("Redo")
  expect stored(tab).contains("Match 3")
}
