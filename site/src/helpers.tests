// Steps and questions that several files of page tests share.
import test_tabs { BrowserTab, css, open_tab, role, wait }

// What's written in the slots of a group or a match.
pub fn slots(tab: BrowserTab, stage: Str) -> List<Text> {
  tab.texts(css(".stage[aria-label='{stage}'] .seat span"))
}

pub fn ranking(tab: BrowserTab) -> List<Text> { tab.texts(css(".rank .seat span")) }

// The newest toast, without its button.
pub fn toast(tab: BrowserTab) -> Text {
  (tab.texts(css(".toast")).first() else "").replace(" ×", "")
}

pub fn findings(tab: BrowserTab) -> List<Text> { tab.texts(css(".check .findings li")) }

// The figures above the board, and then the verdict.
pub fn summary(tab: BrowserTab) -> List<Text> { tab.texts(css(".summary dd")) }

pub fn is_lit(tab: BrowserTab, wire: Str) -> Bool {
  tab.count(css(".wire.lit[data-from='{wire}']")) == 1
}

// Opens one of the side panel's tabs, even from a card's editor.
pub fn show(tab: BrowserTab, panel: Str) {
  if tab.is_visible("Back") { tab.click("Back") }
  tab.click(css("[role=tab]", text: panel))
}

// Picks from one of the lists that change wires, with the pointer.
pub fn pick(tab: BrowserTab, list: Str, option: Str) {
  tab.click(list)
  tab.click(role(:option, option))
}

pub fn enter_score(tab: BrowserTab, home: Str, away: Str, scored: Int, conceded: Int) {
  tab.type("Goals for {home} against {away}", "{scored}")
  tab.type("Goals for {away} against {home}", "{conceded}")
  tab.press("enter")
}

pub fn rows(tab: BrowserTab) -> List<Text> { tab.texts(css(".side-panel tbody tr")) }

// Chooses something in New or open.
pub fn open(tab: BrowserTab, choice: Str) {
  tab.click("New or open")
  tab.click(choice)
}

// The button for a replaced tournament, counting from 1.
pub fn replaced_at(position: Int) -> Text { css(".replaced li:nth-child({position}) button") }

pub fn replaced(tab: BrowserTab) -> List<Text> {
  tab.click("New or open")
  listed = tab.texts(css(".replaced li"))
  tab.press("escape")  // A toast may lie over Cancel.
  listed
}

pub fn last_whistle(tab: BrowserTab) -> Text { summary(tab)[3] }

pub fn open_timed_main_round() -> BrowserTab {
  tab = open_tab("/")
  open(tab, "Main round")
  show(tab, "Times")
  tab.click("Fill in times")
  expect last_whistle(tab) == "17:55"
  tab
}

// Fills in Running late and sends it, and returns what the page says.
pub fn delay(tab: BrowserTab, court: Str, time: Str, minutes: Str, day: Str = "Day 1") -> Text {
  wait(10s)  // An earlier toast mustn't pass for the answer.
  expect toast(tab) == ""
  show(tab, "Times")
  tab.type("Court", court)
  tab.type("Day", day)
  tab.type("From time", time)
  tab.type("Minutes later", minutes)
  tab.click("Delay games")
  toast(tab)
}

// Leaves room for about this many more characters. Chromium has room for 5 Mi.
pub fn fill_storage(tab: BrowserTab, room: Int) {
  used = ["tournament", "replaced tournaments"].sum(key => tab.stored(:local, key)?.size else 0)
  tab.store(:local, "ballast", "x".repeat(5 * 1024 * 1024 - used - room))
}

pub fn make_room(tab: BrowserTab) { tab.store(:local, "ballast", none) }

pub fn rename(tab: BrowserTab, name: Str) {
  tab.type("Tournament's name", name)
  tab.press("enter")
}

// Holds a key down through three repeats.
pub fn hold(tab: BrowserTab, key: Str) {
  tab.key_down(key)
  for _ in 0..3 { tab.key_repeat(key) }
  tab.key_up(key)
}
