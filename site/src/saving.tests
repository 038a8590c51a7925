import test_tabs { BrowserTab, css, open_tab }
import ./helpers {
  delay, example_row, figure, fill_storage, fill_times, last_whistle, main_round_row, make_room,
  open, rename, replaced, replaced_at, show, slots, toast,
}

with test_tabs

fn stored(tab: BrowserTab) -> Text {
  tab.stored(:local, "tournament") else panic("something has been saved")
}

// Another tab renames Hobro, and this one misses it, as a tab that the browser has frozen does.
fn miss_a_change(tab: BrowserTab) {
  tab.store(:local, "tournament", stored(tab).replace("Hobro", "Viborg"), is_heard: false)
}

test "Undo doesn't erase a change from another tab that this one missed" {
  tab = open_tab("/")
  tab.drag("Loser of Bronze match", "4th overall")
  miss_a_change(tab)
  tab.click("Undo")
  tab.reload()
  expect slots(tab, "Group A")[1] == "Viborg"
}

type Deed = undo | redo | change_a_setting | remove_a_card | start_over

fn perform(tab: BrowserTab, deed: Deed) {
  match deed {
    :undo => tab.click("Undo")
    :redo => tab.click("Redo")
    :change_a_setting => {
      show(tab, "Times")
      tab.type("Courts", "5")
    }
    :remove_a_card => {
      tab.click("Edit Final")
      tab.click("Remove Final")
    }
    :start_over => open(tab, "Open the example")
  }
}

test "a tab that's behind saves nothing, but says so and catches up" {
  set_time_limit(120s)
  tab = open_tab("/")
  tab.drag("Loser of Bronze match", "4th overall")
  tab.click("Add a match to round 4")
  tab.click("Undo")
  miss_a_change(tab)
  theirs = stored(tab)
  perform(tab, each(Deed.all))
  expect stored(tab) == theirs and slots(tab, "Group A")[1] == "Viborg"
  expect tab.stored(:local, "replaced tournaments") is none
  expect toast(tab).starts_with("This was changed in another tab.")
  expect tab.is_disabled("Undo") and tab.is_disabled("Redo")
  tab.click("Add a match to round 4")
  expect stored(tab).contains("Viborg") and stored(tab).contains("Match 1")
}

test "while the browser can't save, changes still add up and can be undone" {
  tab = open_tab("/")
  tab.click("Add a match to round 4")
  tab.set_storage_full(true)
  tab.click("Add a match to round 4")
  tab.click("Add a match to round 4")
  tab.click("Undo")
  expect tab.count(css(".stage")) == 23 and not stored(tab).contains("Match 2")
  expect tab.has_text(css("body"), "Your changes couldn't be saved on this device.")
  tab.set_storage_full(false)
  tab.click("Redo")
  expect stored(tab).contains("Match 3")
}

const unsaved_notice = "Your changes couldn't be saved on this device."

// A tab whose times couldn't be saved, after another tab has saved the name "Cup".
fn tab_with_unsaved_times() -> BrowserTab {
  tab = open_tab("/")
  open(tab, "Main round")
  fill_storage(tab, 500)
  fill_times(tab)
  _ = delay(tab, "All courts", "12:30", "45")
  expect last_whistle(tab) == "18:40" and tab.has_text(css("body"), unsaved_notice)
  rename(open_tab("/"), "Cup")
  expect stored(tab).contains(`"name":"Cup"`)
  tab
}

test "Undo in a tab that couldn't save catches up with another tab, and lists the unsaved work" {
  set_time_limit(120s)
  tab = tab_with_unsaved_times()
  tab.click("Undo")
  expect toast(tab).starts_with("This was changed in another tab.")
  expect tab.value("Tournament's name") == "Cup" and not tab.is_visible("Last whistle")
  expect replaced(tab) == [main_round_row, example_row]
  expect tab.has_text(css(".work"), "This browser couldn't keep the list")
  make_room(tab)
  open(tab, replaced_at(1))
  tab.reload()
  expect last_whistle(tab) == "18:40"
  expect replaced(tab) == ["Cup 14 teams, 45 games", example_row]
}

test "a tab that couldn't save catches up with another tab, and saves again once there's room" {
  set_time_limit(120s)
  tab = tab_with_unsaved_times()
  make_room(tab)
  rename(tab, "Too late")
  expect toast(tab).starts_with("This was changed in another tab.")
  expect tab.value("Tournament's name") == "Cup" and not tab.has_text(css("body"), unsaved_notice)
  rename(tab, "Julecup")
  tab.reload()
  expect tab.value("Tournament's name") == "Julecup"
    and replaced(tab) == [main_round_row, example_row]
}

test "whatever a tab that couldn't save does next, its work is listed and the other tab's is kept" {
  set_time_limit(120s)
  tab = open_tab("/")
  tab.click("Add a match to round 4")
  tab.set_storage_full(true)
  rename(tab, "Unsaved")
  tab.click("Add a match to round 4")
  tab.click("Undo")
  tab.set_storage_full(false)
  rename(open_tab("/"), "Cup")
  theirs = stored(tab)
  perform(tab, each(Deed.all))
  expect toast(tab)
    == "This was changed in another tab. What you couldn't save is listed in New or open."
  expect stored(tab) == theirs and tab.value("Tournament's name") == "Cup"
  expect tab.is_disabled("Undo") and tab.is_disabled("Redo")
  tab.reload()
  expect replaced(tab) == ["Unsaved 14 teams, 40 games"]
}

test "a list that couldn't be kept is added to the other tab's, and takes nothing off it" {
  set_time_limit(120s)
  (tab, other) = (open_tab("/"), open_tab("/"))
  open(tab, "Main round")
  rename(tab, "Julecup")
  tab.set_storage_full(true)
  open(tab, replaced_at(1))
  rename(tab, "Unsaved")
  tab.set_storage_full(false)

  // The other tab takes the example off the list too, but then puts it back.
  open(other, replaced_at(1))
  open(other, "Two groups of seven")
  rename(other, "Cup")
  open(other, "Main round")
  tab.click("Undo")
  tab.reload()
  expect replaced(tab) == [
    "Unsaved 14 teams, 39 games",
    "Julecup 14 teams, 45 games",
    "Cup 14 teams, 51 games",
    example_row,
  ]
}

test "a tab that couldn't save just saves, if the room was made by clearing the storage" {
  tab = open_tab("/")
  rename(tab, "Cup")
  tab.set_storage_full(true)
  rename(tab, "Julecup")
  tab.store(:local, "tournament", none)
  tab.set_storage_full(false)
  tab.click("Add a match to round 4")
  expect stored(tab).contains("Julecup") and toast(tab) == ""
}

test "a format that couldn't be saved isn't listed on catching up, but the work that it replaced is" {
  set_time_limit(120s)
  tab = open_tab("/")
  tab.click("Add a match to round 4")
  tab.set_storage_full(true)
  open(tab, "Knockout for every place")
  tab.set_storage_full(false)
  rename(open_tab("/"), "Cup")
  tab.click("Add a last round")
  expect toast(tab) == "This was changed in another tab. Have a look, and try again."
  expect tab.value("Tournament's name") == "Cup" and figure(tab, "Games") == "40"
  expect replaced(tab) == ["Limfjord Cup 14 teams, 40 games"]
}

test "a tab that couldn't save just saves over text that can't be read, and sets that aside" {
  set_time_limit(120s)
  tab = open_tab("/")
  rename(tab, "Cup")
  tab.set_storage_full(true)
  rename(tab, "Julecup")
  tab.set_storage_full(false)
  tab.store(:local, "tournament", "oops")
  tab.click("Add a match to round 4")
  expect toast(tab) == ""
  tab.reload()
  expect tab.value("Tournament's name") == "Julecup" and figure(tab, "Games") == "40"
  open(tab, "Download what couldn't be read")
  expect tab.downloads().map(file => file.text()) == ["oops"]
}
