import ../rules/samples { random_plan }

test "each wire joins its own two ends, and crosses other rounds alone and clear of cards" (
  seed: u32,
) {
  plan = random_plan(seed, cut_one_in: 10)
  layout = Layout(plan, 4)
  drawn = courses(plan, layout)
  expect Set.of(drawn.map(course => course.from))
    == Set.of(plan.wires.keys().filter(from => from is :place(_, _)))

  var used = Set<Point>()
  for course in drawn {
    expect course.points.first() == layout.start_of(course.from)
    expect course.points.last() == layout.end_of(plan.wires[course.from])
    expect course.points.chunks(2).all(pair => pair[1].x - pair[0].x < card_width)
    for point in course.points[1..course.points.size - 1] {
      expect not used.has(point) and layout.target_at(point) is none
      used.add(point)
    }
  }
}

test "a path curves between columns and runs straight across them" {
  points = [(200, 81), (256, 125), (456, 125), (512, 70)].map(((x, y)) => Point { x, y })
  expect path(points) == "M200 81C233 81 223 125 256 125H456C489 125 479 70 512 70"
}
