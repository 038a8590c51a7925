import test_tabs { BrowserTab, css, open_tab }
import ./helpers { slots }

with test_tabs

// Another tab renames Hobro, and this one misses it, as a tab that the browser has frozen does.
fn miss_a_change(tab: BrowserTab) {
  text = tab.stored(:local, "tournament") else panic("something has been saved")
  tab.store(:local, "tournament", text.replace("Hobro", "Viborg"), is_heard: false)
}

test "Undo doesn't erase a change from another tab that this one missed" {
  tab = open_tab("/")
  tab.drag("Loser of Bronze match", "4th overall")
  miss_a_change(tab)
  tab.click("Undo")
  tab.reload()
  expect slots(tab, "Group A")[1] == "Viborg"
}
