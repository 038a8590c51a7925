// The panel beside the board. It has tabs, unless a group or a match is open in it.
import widgets/tabs
import ../focus { Tab }
import ./checks { Checks }
import ./inspector { Inspector }
import ./results { Results }
import ./teams { Teams }
import ./times { Times }

pub view SidePanel() {
  <aside class="side-panel" tabindex="-1">
    if focus.subject is :stage(id) { <Inspector id={id} key={id}/> } else { <Tabbed/> }
  </aside>
}

view Tabbed() {
  <tabs.Tabs
    id="side"
    aria-label="Side panel"
    items={Tab.all}
    selected={focus.tab}
    on.select={focus.open_tab(value)}
  >
    view label(tab) { {tab.label} }
  </tabs.Tabs>
  <tabs.Panel id="side" class="content">
    match focus.tab {
      :checks => <Checks/>
      :teams => <Teams/>
      :times => <Times/>
      :trial => <Results/>
    }
  </tabs.Panel>
}
