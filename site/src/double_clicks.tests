import test_tabs { BrowserTab, css, wait }
import ./helpers { hold, show, start_with }
import ./rules/edits
import ./rules/tournament { Tournament }

with test_tabs

// The parts of the page that can remove, delay or rescore. Tab goes through each from `first`.
table Scene | within: Str                  | first: Str {
  teams     | ".side-panel"                | "Remove Hirtshals"
  times     | ".side-panel"                | "Redo all times"
  trial     | ".side-panel"                | "Play it again"
  editor    | ".side-panel"                | "Back"
  dialog    | "dialog"                     | "An empty board"
  hint      | ".hint"                      | "Cut wire"
  wiring    | ".stage[aria-label='Final']" | "Edit Final"
}

const focused = css(":focus")

fn open_played_main_round() -> BrowserTab {
  timed = edits.apply(Tournament("Cup", :main_round), :fill_times)
  tab = start_with(edits.apply(timed, :play_out(1, false)))
  tab.set_frame_rate(4)
  tab
}

fn focus_on(tab: BrowserTab, scene: Scene, tabs_on: Int) {
  show(tab, match scene {
    :teams => "Teams"
    :times => "Times"
    else => "Trial"
  })

  match scene {
    :times => {
      tab.type("From time", "9:00")
      tab.type("Minutes later", "5")
    }
    :editor => tab.click("Edit Main 1")
    :dialog => tab.click("New or open")
    :hint | :wiring => tab.click("Loser of Semi-final 1")
    :teams | :trial => {}
  }

  tab.focus(scene.first)
  for _ in 0..tabs_on { tab.press("tab") }
}

// Closes what's open and undoes everything, and returns the number of Undos that it took.
fn take_back(tab: BrowserTab) -> ignorable Int {
  for _ in 0..2 { tab.press("escape") }
  if tab.count(css(".toast")) > 0 { wait(10s) }
  var steps = 0
  while tab.is_enabled("Undo") {
    tab.click("Undo")
    steps += 1
  }

  steps
}

test "a double click makes no more changes than one click, on anything that can take work away" {
  set_time_limit(180s)
  scene = each(Scene.all)
  tab = open_played_main_round()
  var repeaters = List<Text>(), changes = 0
  for tabs_on in 0..7 {
    focus_on(tab, scene, tabs_on)
    if tab.count(css("{scene.within} :focus")) == 0 { break }
    name = tab.name_of(focused)
    is_button = tab.count(css("button:focus, [type=checkbox]:focus")) == 1
    if is_button { tab.click(focused) }
    once = take_back(tab)
    if not is_button { continue }
    focus_on(tab, scene, tabs_on)
    tab.double_click(focused)
    if take_back(tab) != once { repeaters.push(name) }
    changes += once
  }

  expect repeaters == [] and changes > 0
}

test "a held Enter delays once, and plays once" {
  set_time_limit(120s)
  tab = open_played_main_round()
  for (scene, control) in [
    (Scene.times, "Minutes later"),
    (:times, "Delay games"),
    (:trial, "Play it again"),
  ] {
    focus_on(tab, scene, 0)
    tab.focus(control)
    hold(tab, "enter")
    expect take_back(tab) == 1
  }
}

test "quick clicks all count on Undo, Redo and the buttons that add" {
  tab = open_played_main_round()
  tab.double_click("Add a match to round 4")
  both = tab.stored(:local, "tournament")
  tab.double_click("Undo")
  expect tab.is_disabled("Undo")
  tab.double_click("Redo")
  expect tab.stored(:local, "tournament") == both and take_back(tab) == 2
}
