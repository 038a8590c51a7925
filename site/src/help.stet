// How to use the page.
import widgets/dialog { Dialog }
import widgets/shortcuts
import ./commands

pub view Help(on.close) {
  <Dialog class="help" aria-label="Help" on.close={on.close()}>
    <h2>"Wiring a tournament"</h2>
    <ol>
      <li>
        <b>"Draw. "</b>
        "Add groups and matches above each round. Drag a card by its title to move it, or click the title to edit it. A round's own menu adds more rounds."
      </li>
      <li>
        <b>"Wire. "</b>
        "Drag from a place, a winner or a loser to a later slot or to the final ranking, or click one and then the other. Dropping on a taken slot swaps the two if it can, and teams are swapped in the same way."
      </li>
      <li>
        <b>"Carry. "</b>
        "For a main round, tick Carry results over in a group's editor. Two teams that come straight from one earlier group then keep their result, and don't meet again. That game counts in the group's table, but has no time, and is neither a second game nor a rematch."
      </li>
      <li>
        <b>"Check. "</b>
        "Click a finding to see it on the board. A rematch is early if the teams play on afterward, or if they come straight from their group."
      </li>
      <li>
        <b>"Time. "</b>
        "Fill in a timetable, or set games by hand. A wire can never lead to an earlier game."
      </li>
      <li>
        <b>"Delay. "</b>
        "When a court runs late, or for a break, use Running late in Times. Choose a court or all of them, a day, a time and the minutes, and that day's games from that time on start that much later. One Undo takes it all back. Nothing moves if a game would start after Day 7, or no earlier than a game that it feeds."
      </li>
      <li>
        <b>"Try. "</b>
        "Trial results flow to the final table. A win gives 2 points and a draw 1. Level teams are split by their own games, then by goal difference and goals, and last by their slots."
      </li>
    </ol>
    <p class="muted">
      "Drag the background to pan, and pinch or hold Ctrl and scroll to zoom. Your work is saved in this browser."
    </p>
    <shortcuts.Sheet commands={commands.all}/>
    <div class="row"><button class="primary end" on.click={on.close()}>"Close"</button></div>
  </Dialog>
}
