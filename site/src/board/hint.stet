// The line at the foot of the board, which says what to do next and what's in hand.
import icons { Icon }
import ../commands
import ../desk
import ../rules/plan { Source }
import ../rules/rest
import ../words
import ./hand

pub view Hint() {
  if hand.wire is some(from) {
    <div class="hint holding">
      <p role="status"><b>{words.source(desk.plan, from)}</b>" {destination(from)}"</p>
      if not hand.is_dragging {
        if desk.plan.wires.has(from) {
          <button class="small" on.click={commands.run(:cut_wire)}>
            <Icon name={icons.scissors}/>
            if from is :team(_) { "Take out" } else { "Cut wire" }
          </button>
        }
        <button class="small" on.click={commands.run(:dismiss)}>"Cancel"</button>
      }
    </div>
  } else {
    <div class="hint">
      <p>
        "Drag from a place, a winner or a loser to a later slot. Click a title to edit its card."
      </p>
    </div>
  }
}

fn destination(from: Source) -> Text {
  to = desk.plan.wires.get(from) else return "leads nowhere. Choose a slot or a final place."
  minutes = rest.on_wire(desk.plan, desk.settings, from)
  with_rest = if minutes is some(least) { ", with {words.rest(least)}" } else { "" }
  "goes to {words.target(desk.plan, to)}{with_rest}. Choose another slot to move it."
}
