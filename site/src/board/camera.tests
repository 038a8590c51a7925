import test_tabs { BrowserTab, css, open_tab }
import ../helpers { holds, open }

with test_tabs

fn sheet_width(tab: BrowserTab) -> F64 { tab.bounding_box(css(".sheet")).width.round() }

test "zoomed in, Tab keeps the focus in view at the same zoom" {
  set_time_limit(180s)
  tab = open_tab("/")
  tab.resize(1440, 900)
  for _ in 0..4 { tab.click("Zoom in") }
  (board, width) = (tab.bounding_box(css(".board")), sheet_width(tab))
  tab.focus("Edit Group A")
  for _ in 0..100 {
    tab.press("tab")
    expect holds(board, tab.bounding_box(css(":focus"))) and sheet_width(tab) == width
  }
}

// With a wire in hand, the hint along the bottom is at its largest.
test "every control on the board comes clear into view, forward and back, on any screen" {
  set_time_limit(180s)
  (width, height) = each((1280, 800), (390, 800))
  tab = open_tab("/")
  tab.resize(width, height)
  open(tab, "Knockout for every place")
  tab.press_in("Winner of Quarter 1", "enter")
  for _ in 0..3 { tab.press_in("Zoom in", "enter") }
  (board, zoom) = (tab.bounding_box(css(".board")), sheet_width(tab))
  covers =
    tab.bounding_boxes(css(".hint")) + ["Zoom in", "Show all"].map(it => tab.bounding_box(it))
  controls = tab.count(css(".board button"))
  tab.focus(css(".board"))
  for key in List.filled(controls, Text("tab")) + List.filled(controls - 1, Text("shift+tab")) {
    tab.press(key)
    focused = tab.bounding_box(css(".board :focus"))
    expect holds(board, focused) and not covers.any(cover => cover.overlaps(focused))
  }

  expect sheet_width(tab) == zoom
}

test "the board stays still for a focus that's in view, a press of the pointer and a menu" {
  tab = open_tab("/")
  tab.press_in("Edit Group D", "tab")
  expect tab.is_disabled("Show all")

  // Group A is now partly out of sight.
  tab.scroll_by(css(".board"), 60.0, 0.0)
  panned = tab.bounding_box(css(".sheet"))
  expect tab.bounding_box("Edit Group A").x < 0.0
  tab.click("Edit Group A")
  expect tab.bounding_box(css(".sheet")) == panned
  tab.press_in("Round 2", "enter")
  tab.press("down")
  expect tab.is_focused("Add a round after") and tab.bounding_box(css(".sheet")) == panned
}
