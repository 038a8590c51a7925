// A board on which to wire up a handball tournament, and the checks that go with it.
import widgets/shortcuts
import widgets/toasts
import widgets/tooltips
import ./board/board { Board }
import ./commands
import ./top_bar { TopBar }

view Page() {
  var listener = shortcuts.Listener()

  <div
    class="app"
    on.keydown={if @listener.press(event, commands.all) is some(id) { commands.run(id) }}
  >
    <TopBar/>
    <main><Board/></main>
    <toasts.ToastList/>
    <tooltips.Tooltips/>
  </div>
}
