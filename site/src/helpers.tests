// Steps and questions that several files of page tests share.
import test_tabs { BrowserTab, css, role }

// What's written in the slots of a group or a match.
pub fn slots(tab: BrowserTab, stage: Str) -> List<Text> {
  tab.texts(css(".stage[aria-label='{stage}'] .seat span"))
}

pub fn ranking(tab: BrowserTab) -> List<Text> { tab.texts(css(".rank .seat span")) }

// The newest toast, without its button.
pub fn toast(tab: BrowserTab) -> Text {
  (tab.texts(css(".toast")).first() else "").replace(" ×", "")
}

pub fn findings(tab: BrowserTab) -> List<Text> { tab.texts(css(".check .findings li")) }

// The figures above the board, and then the verdict.
pub fn summary(tab: BrowserTab) -> List<Text> { tab.texts(css(".summary dd")) }

pub fn is_lit(tab: BrowserTab, wire: Str) -> Bool {
  tab.count(css(".wire.lit[data-from='{wire}']")) == 1
}

// Opens one of the side panel's tabs, even from a card's editor.
pub fn show(tab: BrowserTab, panel: Str) {
  if tab.is_visible("Back") { tab.click("Back") }
  tab.click(css("[role=tab]", text: panel))
}

// Picks from one of the lists that change wires, with the pointer.
pub fn pick(tab: BrowserTab, list: Str, option: Str) {
  tab.click(list)
  tab.click(role(:option, option))
}

pub fn enter_score(tab: BrowserTab, home: Str, away: Str, scored: Int, conceded: Int) {
  tab.type("Goals for {home} against {away}", "{scored}")
  tab.type("Goals for {away} against {home}", "{conceded}")
  tab.press("enter")
}

pub fn rows(tab: BrowserTab) -> List<Text> { tab.texts(css(".side-panel tbody tr")) }
