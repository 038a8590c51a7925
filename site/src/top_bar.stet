// The bar along the top of the page, and the dialogs that it opens.
import icons { Icon }
import ./commands
import ./desk
import ./editing
import ./files { OpenDialog }
import ./help { Help }
import ./history
import ./panel/fields { NameField }
import ./programme { Programme }

type Popup = programme | open | help

var popup: Popup? = none

pub view TopBar() {
  <header class="top">
    <h1><img src="/ball.svg" alt=""/><span>"Handball Tournament Wiring"</span></h1>
    <NameField
      aria-label="Tournament's name"
      name={desk.current.name}
      on.rename={editing.change(:rename(value))}
    />
    <button
      class="ghost icon end"
      aria-label="Undo"
      data-tip="Undo"
      disabled={not history.can_undo}
      on.click={commands.run(:undo)}
    >
      <Icon name={icons.undo_2}/>
    </button>
    <button
      class="ghost icon"
      aria-label="Redo"
      data-tip="Redo"
      disabled={not history.can_redo}
      on.click={commands.run(:redo)}
    >
      <Icon name={icons.redo_2}/>
    </button>
    <button class="ghost" aria-label="Timetable" on.click={@popup = :programme}>
      <Icon name={icons.calendar_clock}/><span class="wide-only">"Timetable"</span>
    </button>
    <button class="ghost" aria-label="New or open" on.click={@popup = :open}>
      <Icon name={icons.folder_open}/><span class="wide-only">"New or open"</span>
    </button>
    <button class="ghost" aria-label="Download" on.click={files.save()}>
      <Icon name={icons.download}/><span class="wide-only">"Download"</span>
    </button>
    <button class="ghost icon" aria-label="Help" data-tip="Help" on.click={@popup = :help}>
      <Icon name={icons.circle_question_mark}/>
    </button>
  </header>
  match @popup {
    none => {}
    some(:programme) => <Programme on.close={@popup = none}/>
    some(:help) => <Help on.close={@popup = none}/>
    some(:open) => <OpenDialog on.close={@popup = none}/>
  }
}
