import test_tabs { BoundingBox, BrowserTab, css, open_tab }

with test_tabs

fn holds(outer: BoundingBox, inner: BoundingBox) -> Bool {
  outer.x <= inner.x
    and inner.x + inner.width <= outer.x + outer.width
    and outer.y <= inner.y
    and inner.y + inner.height <= outer.y + outer.height
}

fn sheet_width(tab: BrowserTab) -> F64 { tab.bounding_box(css(".sheet")).width.round() }

test "zoomed in, Tab keeps the focus in view at the same zoom" {
  set_time_limit(180s)
  tab = open_tab("/")
  tab.resize(1440, 900)
  for _ in 0..4 { tab.click("Zoom in") }
  (board, width) = (tab.bounding_box(css(".board")), sheet_width(tab))
  tab.focus("Edit Group A")
  for _ in 0..100 {
    tab.press("tab")
    expect holds(board, tab.bounding_box(css(":focus"))) and sheet_width(tab) == width
  }
}
