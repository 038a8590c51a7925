// The bar along the top of the page.
import icons { Icon }
import ./commands
import ./desk

pub view TopBar() {
  <header class="top">
    <h1>{desk.current.name}</h1>
    <button
      class="ghost icon end"
      aria-label="Undo"
      data-tip="Undo"
      disabled={not desk.can_undo}
      on.click={commands.run(:undo)}
    >
      <Icon name={icons.undo_2}/>
    </button>
    <button
      class="ghost icon"
      aria-label="Redo"
      data-tip="Redo"
      disabled={not desk.can_redo}
      on.click={commands.run(:redo)}
    >
      <Icon name={icons.redo_2}/>
    </button>
  </header>
}
