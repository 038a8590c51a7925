// Draws the wires, under the cards.
import ../desk
import ../focus
import ../rules/plan { Source }
import ../rules/rest
import ../words
import ./camera
import ./hand
import ./hues
import ./routing { Course }

live courses = routing.courses(desk.plan, camera.layout)

live lit = if hand.wire is some(from) { Set.of([from]) } else { focus.lit_wires }
live short_wires = rest.short_wires(desk.plan, desk.settings)

pub view Wires() {
  <svg class="wires" class.faded={not @lit.is_empty()} aria-hidden="true">
    for course in @courses { <Wire course={course}/> }
    for course in @courses {
      if shows_rest(course.from) {
        <RestLabel course={course}/>
      }
    }
  </svg>
}

// A team's paths are too many to label them all.
fn shows_rest(from: Source) -> Bool {
  focus.tab == :times
    or @short_wires.has(from)
    or (@lit.has(from) and focus.subject is not :team(_))
}

view Wire(course: Course) {
  :place(id, index) = course.from else return
  hue = hues.of(id)

  <g
    class="wire"
    class.loser={hue == 0 and index == 1}
    class.lit={@lit.has(course.from)}
    class.short={@short_wires.has(course.from)}
    data-hue={hue}
    data-from={words.source(desk.plan, course.from)}
  >
    path = routing.path(course.points)
    <path class="line" d={path}/>
    <path
      class="grip"
      role="presentation"
      d={path}
      on.pointerdown={hand.grab(event, :wire(course.from))}
      on.pointermove={}  // This keeps a click that slips, as `hand.grab` explains.
      on.click={if hand.is_click(event) { hand.pick_up(course.from) }}
    />
  </g>
}

// The minutes of rest on a wire, written just before its end.
view RestLabel(course: Course) {
  minutes = rest.on_wire(desk.plan, desk.settings, course.from) else return
  end = course.points[course.points.size - 1]

  <g
    class="rest"
    class.short={@short_wires.has(course.from)}
    data-from={words.source(desk.plan, course.from)}
    transform="translate({end.x - 24} {end.y})"
  >
    <rect x="-17" y="-8" width="34" height="16" rx="8"/>
    <text>"{minutes}′"</text>
  </g>
}

// The wire that's in hand, which follows the pointer over the cards. A team has no wire to show, so
// its name follows instead.
pub view LooseWire() {
  from = hand.wire else return
  pointer = hand.pointer else return

  if camera.layout.start_of(from) is some(start) {
    end = if hand.aimed_at is some(to) { camera.layout.end_of(to) } else { pointer }
    <svg class="wires in-hand" aria-hidden="true">
      <path d={routing.path([start, end])}/>
      <circle cx={end.x} cy={end.y} r="5"/>
    </svg>
  } else {
    <div class="dragged-name" style.left="{pointer.x}px" style.top="{pointer.y}px">
      {words.source(desk.plan, from)}
    </div>
  }
}
