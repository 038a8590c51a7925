// Draws the wires, under the cards.
import ../desk
import ../words
import ./camera
import ./hues
import ./routing { Course }

live courses = routing.courses(desk.plan, camera.layout)

pub view Wires() {
  <svg class="wires" aria-hidden="true">
    for course in @courses { <Wire course={course}/> }
  </svg>
}

view Wire(course: Course) {
  :place(id, index) = course.from else return
  hue = hues.of(id)

  <g
    class="wire"
    class.loser={hue == 0 and index == 1}
    data-hue={hue}
    data-from={words.source(desk.plan, course.from)}
  >
    <path class="line" d={routing.path(course.points)}/>
  </g>
}
