// Draws the wires, under the cards.
import ../desk
import ../words
import ./camera
import ./hand
import ./hues
import ./routing { Course }

live courses = routing.courses(desk.plan, camera.layout)

pub view Wires() {
  <svg class="wires" aria-hidden="true">
    for course in @courses { <Wire course={course}/> }
  </svg>
}

view Wire(course: Course) {
  :place(id, index) = course.from else return
  hue = hues.of(id)

  <g
    class="wire"
    class.loser={hue == 0 and index == 1}
    data-hue={hue}
    data-from={words.source(desk.plan, course.from)}
  >
    <path class="line" d={routing.path(course.points)}/>
  </g>
}

// The wire that's in hand, which follows the pointer over the cards. A team has no wire to show, so
// its name follows instead.
pub view LooseWire() {
  from = hand.wire else return
  pointer = hand.pointer else return

  if camera.layout.start_of(from) is some(start) {
    end = if hand.aimed_at is some(to) { camera.layout.end_of(to) } else { pointer }
    <svg class="wires in-hand" aria-hidden="true">
      <path d={routing.path([start, end])}/>
      <circle cx={end.x} cy={end.y} r="5"/>
    </svg>
  } else {
    <div class="carried" style.left="{pointer.x}px" style.top="{pointer.y}px">
      {words.source(desk.plan, from)}
    </div>
  }
}
