// A board on which to wire up a handball tournament, and the checks that go with it.
import extra/panes { Pane, Panes }
import widgets/shortcuts
import widgets/toasts
import widgets/tooltips
import ./board/board { Board }
import ./commands
import ./panel/fields
import ./panel/panel { SidePanel }
import ./summary { Summary }
import ./top_bar { TopBar }

const side_by_side = [
  Pane { label: "Diagram", least: 320 },
  Pane { label: "Side panel", size: 330, least: 300 },
]

const stacked = [Pane { label: "Diagram", least: 160 }, Pane { label: "Side panel", least: 120 }]

var is_narrow = false

// The panes stay as the layout changes, so that a field keeps its text. Only their sizes start
// over.
var pane_sizes: List<Int> = []

task follow_window {
  loop {
    fits_one = Window.matches_media("(width < 900px) and (orientation: portrait), (width < 640px)")
    if fits_one != @is_narrow { (@is_narrow, @pane_sizes) = (fits_one, []) }
    await Window.wait_for(["resize"])
  }
}

task keep_typing_on_leaving {
  loop {
    await Window.wait_for(["beforeunload", "pagehide"])
    fields.finish_typing()
  }
}

view Page() {
  var listener = shortcuts.Listener()

  <div
    class="app"
    on.keydown={
      if @listener.press(event, commands.all) is some(id) { commands.run_for_key(id, event) }
    }
  >
    <TopBar/>
    <main>
      <Panes
        panes={if @is_narrow { stacked } else { side_by_side }}
        is_stacked={@is_narrow}
        sizes={edit @pane_sizes}
      >
        view pane(index) {
          if index == 0 { <div class="work"><Summary/><Board/></div> } else { <SidePanel/> }
        }
      </Panes>
    </main>
    <toasts.ToastList/>
    <tooltips.Tooltips/>
  </div>
}
