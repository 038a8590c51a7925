// The panel beside the board.
import ../focus
import ./checks { Checks }
import ./inspector { Inspector }

pub view SidePanel() {
  <aside class="side-panel" tabindex="-1">
    if focus.subject is :stage(id) {
      <Inspector id={id} key={id}/>
    } else {
      <div class="content"><Checks/></div>
    }
  </aside>
}
