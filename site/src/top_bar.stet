// The bar along the top of the page, and the dialogs that it opens.
import icons { Icon }
import ./commands
import ./desk
import ./panel/fields { NameField }
import ./programme { Programme }

type Popup = programme

var popup: Popup? = none

pub view TopBar() {
  <header class="top">
    <h1><img src="/ball.svg" alt=""/><span>"Handball Tournament Wiring"</span></h1>
    <NameField
      aria-label="Tournament's name"
      name={desk.current.name}
      on.rename={desk.change(:rename(value))}
    />
    <button
      class="ghost icon end"
      aria-label="Undo"
      data-tip="Undo"
      disabled={not desk.can_undo}
      on.click={commands.run(:undo)}
    >
      <Icon name={icons.undo_2}/>
    </button>
    <button
      class="ghost icon"
      aria-label="Redo"
      data-tip="Redo"
      disabled={not desk.can_redo}
      on.click={commands.run(:redo)}
    >
      <Icon name={icons.redo_2}/>
    </button>
    <button class="ghost" aria-label="Timetable" on.click={@popup = :programme}>
      <Icon name={icons.calendar_clock}/><span class="wide-only">"Timetable"</span>
    </button>
  </header>
  match @popup {
    none => {}
    some(:programme) => <Programme on.close={@popup = none}/>
  }
}
