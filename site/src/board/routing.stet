// The course of each wire. One that skips a round crosses that column in a lane of its own, between
// or below the cards, so that it never seems to end at a card that it only passes.
import ../rules/plan { Plan, Source }
import ./layout { Layout, Point, card_width, column_width, column_x }

// Lanes are half a row apart, and line up with the rows.
const lane_pitch = 13
const first_lane = 48

// The points are in pairs. Each pair is joined by a curve, and a straight lane leads to the next.
pub data Course { key from: Source, points: List<Point> }

pub fn courses(plan: Plan, layout: Layout) -> List<Course> {
  var found = List<Course>(), taken = Set<(Int, Int)>()
  for id, card in layout.cards {
    for from in plan.places(id) {
      end = layout.end_of(plan.wires.get(from) else continue)
      var points: List<Point> = [layout.start_of(from) else continue]
      for round in card.round + 1..=end.x / column_width {
        y = best_lane(layout, taken, round, points[points.size - 1].y, end.y)
        taken.add((round, y))
        points.extend([
          Point { x: column_x(round), y },
          Point { x: column_x(round) + card_width, y },
        ])
      }

      points.push(end)
      found.push(Course { from, points })
    }
  }

  found
}

// The free lane that's least out of the way. There's always one, further down.
fn best_lane(layout: Layout, taken: Set<(Int, Int)>, round: Int, from_y: Int, to_y: Int) -> Int {
  count = layout.height() / lane_pitch + taken.size + 1
  lanes = List.filled_by(count, at => first_lane + at * lane_pitch)
  free = lanes.filter(y => not taken.has((round, y)) and layout.is_clear(round, y))
  free.min_by(y => ((y - from_y).abs() + (y - to_y).abs(), (y - to_y).abs())) else panic("no lane")
}

// An SVG path through the points of a course.
pub fn path(points: [Point]) -> Text {
  var text = "M{points[0].x} {points[0].y}"
  for at in 1..points.size {
    (a, b) = (points[at - 1], points[at])
    bend = max((b.x - a.x).abs() * 3 / 5, 24)
    text.add(
      if at % 2 == 0 { "H{b.x}" } else { "C{a.x + bend} {a.y} {b.x - bend} {b.y} {b.x} {b.y}" }
    )
  }

  text
}
