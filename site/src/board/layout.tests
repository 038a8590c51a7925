import ../rules/formats { Format }
import ../rules/loose_ends
import ../rules/samples { id_of, random_plan }

test "a wire that's dropped on its own end lands there" (seed: u32) {
  plan = random_plan(seed)
  layout = Layout(plan, 4)
  for target in loose_ends.targets(plan) {
    end = layout.end_of(target)
    for (dx, dy) in [(0, 0), (-20, -10), (140, 10)] {
      expect layout.target_at(Point { x: end.x + dx, y: end.y + dy }) == target
    }
  }
}

test "a wire that's dropped between things lands nowhere" {
  layout = Layout(Format.knockout.plan(), 3)
  expect layout.target_at(Point { x: 220, y: 80 }) is none
  expect layout.target_at(Point { x: 100, y: 139 }) is none
  expect layout.target_at(Point { x: 850, y: 10 }) is none
  expect layout.target_at(Point { x: 850, y: 480 }) is none
}

test "a card is dropped below those whose middles it has passed, not counting itself" {
  plan = Format.knockout.plan()
  (layout, moved) = (Layout(plan, 3), id_of(plan, "Quarter 1"))
  expect layout.gap_at(Point { x: -500, y: 200 }, moved) == Gap { round: 1, row: 1, y: 243 }
  expect layout.gap_at(Point { x: 300, y: 200 }, moved) == Gap { round: 2, row: 2, y: 243 }
  expect layout.gap_at(Point { x: 5000, y: -9 }, moved) == Gap { round: 3, row: 0, y: 35 }
}
