// Steps and questions that several files of page tests share.
import json
import test_tabs { BoundingBox, BrowserTab, css, open_blank_tab, open_tab, role, wait }
import ./rules/tournament { Tournament }

// How "Recently replaced" lists the example and two of the formats.
pub const example_row = "Limfjord Cup 14 teams, 39 games"
pub const knockout_row = "Limfjord Cup 8 teams, 12 games"
pub const main_round_row = "Limfjord Cup 14 teams, 45 games"

// Visits the page in a browser that has this saved.
pub fn start_with(cup: Tournament) -> BrowserTab { start_with_text(json.encode(cup)) }

pub fn start_with_text(saved: Str, browser: Str = "tab") -> BrowserTab {
  tab = open_blank_tab(browser: browser)
  tab.store(:local, "tournament", saved)
  tab.visit("/")
  tab
}

// What's written in the slots of a group or a match.
pub fn slots(tab: BrowserTab, stage: Str) -> List<Text> {
  tab.texts(css(".stage[aria-label='{stage}'] .seat span"))
}

pub fn ranking(tab: BrowserTab) -> List<Text> { tab.texts(css(".rank .seat span")) }

// The newest toast, without its button.
pub fn toast(tab: BrowserTab) -> Text {
  (tab.texts(css(".toast")).first() else "").replace(" ×", "")
}

pub fn findings(tab: BrowserTab) -> List<Text> { tab.texts(css(".check .findings li")) }

// Goes to Checks for them.
pub fn rest_findings(tab: BrowserTab) -> List<Text> {
  show(tab, "Checks")
  tab.texts(css("[aria-label='Rest and courts'] li"))
}

// The figures above the board, and then the verdict. The last whistle is only there once there are
// times, so compare the whole list, or else ask for one by its name.
pub fn summary(tab: BrowserTab) -> List<Text> { tab.texts(css(".summary dd")) }

pub fn figure(tab: BrowserTab, label: Str) -> Text {
  at = tab.texts(css(".summary dt")).find(label) else panic("{label} isn't shown")
  summary(tab)[at]
}

pub fn last_whistle(tab: BrowserTab) -> Text { figure(tab, "Last whistle") }
pub fn verdict(tab: BrowserTab) -> Text { tab.texts(css(".verdict dd"))[0] }

pub fn is_lit(tab: BrowserTab, wire: Str) -> Bool {
  tab.count(css(".wire.lit[data-from='{wire}']")) == 1
}

pub fn holds(outer: BoundingBox, inner: BoundingBox) -> Bool {
  outer.x <= inner.x
    and inner.x + inner.width <= outer.x + outer.width
    and outer.y <= inner.y
    and inner.y + inner.height <= outer.y + outer.height
}

pub fn side_tab(panel: Str) -> Text { css("[role=tab]", text: panel) }

// Opens one of the side panel's tabs, even from a card's editor.
pub fn show(tab: BrowserTab, panel: Str) {
  if tab.is_visible("Back") { tab.click("Back") }
  tab.click(side_tab(panel))
}

// Picks from one of the lists that change wires, with the pointer.
pub fn pick(tab: BrowserTab, list: Str, option: Str) {
  tab.click(list)
  tab.click(role(:option, option))
}

// Types in a field, and presses Enter.
pub fn enter(tab: BrowserTab, field: Str, text: Str) {
  tab.type(field, text)
  tab.press("enter")
}

pub fn enter_score(tab: BrowserTab, home: Str, away: Str, scored: Int, conceded: Int) {
  tab.type("Goals for {home} against {away}", "{scored}")
  enter(tab, "Goals for {away} against {home}", "{conceded}")
}

pub fn rows(tab: BrowserTab) -> List<Text> { tab.texts(css(".side-panel tbody tr")) }

// Chooses something in New or open.
pub fn open(tab: BrowserTab, choice: Str) {
  tab.click("New or open")
  tab.click(choice)
}

// Opens a file that `add_file` has given the tab.
pub fn open_file(tab: BrowserTab, name: Str) {
  tab.click("New or open")
  tab.type(css("input[type=file]"), name)
}

// The button for a replaced tournament, counting from 1.
pub fn replaced_at(position: Int) -> Text { css(".replaced li:nth-child({position}) button") }

pub fn replaced(tab: BrowserTab) -> List<Text> {
  tab.click("New or open")
  listed = tab.texts(css(".replaced li"))
  tab.press("escape")  // A toast may lie over Cancel.
  listed
}

pub fn fill_times(tab: BrowserTab, button: Str = "Fill in times") {
  show(tab, "Times")
  tab.click(button)
}

pub fn open_timed_main_round() -> BrowserTab {
  tab = open_tab("/")
  open(tab, "Main round")
  fill_times(tab)
  expect last_whistle(tab) == "17:55"
  tab
}

// Fills in Running late and sends it, and returns what the page says.
pub fn delay(tab: BrowserTab, court: Str, time: Str, minutes: Str, day: Str = "Day 1") -> Text {
  wait(10s)  // An earlier toast mustn't pass for the answer.
  expect toast(tab) == ""
  show(tab, "Times")
  tab.type("Court", court)
  tab.type("Day", day)
  tab.type("From time", time)
  tab.type("Minutes later", minutes)
  tab.click("Delay games")
  toast(tab)
}

// Leaves room for about this many more characters. Chromium has room for 5 Mi.
pub fn fill_storage(tab: BrowserTab, room: Int) {
  used = ["tournament", "replaced tournaments"].sum(key => tab.stored(:local, key)?.size else 0)
  tab.store(:local, "ballast", "x".repeat(5 * 1024 * 1024 - used - room))
}

pub fn make_room(tab: BrowserTab) { tab.store(:local, "ballast", none) }

pub fn rename(tab: BrowserTab, name: Str) { enter(tab, "Tournament's name", name) }

// Holds a key down through three repeats.
pub fn hold(tab: BrowserTab, key: Str) {
  tab.key_down(key)
  for _ in 0..3 { tab.key_repeat(key) }
  tab.key_up(key)
}
