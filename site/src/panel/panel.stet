// The panel beside the board.
import ./checks { Checks }

pub view SidePanel() {
  <aside class="side-panel"><div class="content"><Checks/></div></aside>
}
