// The fewest and the most games that a team could play, whatever the results.
import ./game_counts { games_in_seat }
import ./loose_ends
import ./plan { Plan, Source, StageId }

// One way through the plan. `steps` starts with a team or a place, and goes on with the place
// that's taken in each stage after that.
pub data Route { steps: List<Source>, games: Int }

// What's ahead of whoever leaves by some wire. A route that ends at a dangling place counts the
// games that it has up to there, but only one that ends in the final ranking is finished.
pub data Outlook { shortest: Route, longest: Route, shortest_finished: Route?, can_get_stuck: Bool }

// The outlook of every team and every place.
pub fn outlooks(plan: Plan) -> Map<Source, Outlook> {
  claim every from, outlook in result { is_exact(plan, from, outlook) }
  claim every from: Source {
    if plan.has_source(from) { result.has(from) }
  }

  // Going backward, all that a wire leads to is known by the time that it's reached.
  var known = Map<Source, Outlook>()
  sources = loose_ends.sources(plan)
  for from in reverse sources { known[from] = look_ahead(plan, known, from) }

  known
}

fn look_ahead(plan: Plan, known: Map<Source, Outlook>, from: Source) -> Outlook {
  proved require every source, outlook in known { is_exact(plan, source, outlook) }
  claim is_exact(plan, from, result)

  some(:seat(id, seat)) = plan.wires.get(from) else {
    end = Route { steps: [from], games: 0 }
    is_ranked = plan.wires.has(from)
    return Outlook {
      shortest: end,
      longest: end,
      shortest_finished: if is_ranked { end } else { none },
      can_get_stuck: not is_ranked,
    }
  }

  places = plan.places(id)
  quickest = places.min_by(place => known[place].shortest.games) else panic("a stage has places")
  slowest = places.max_by(place => known[place].longest.games) else panic("a stage has places")
  games_here = game_counts.count_games_in_seat(plan, id, seat)
  prove every steps: List<Source> {
    if is_route(plan, from, steps) {
      places.has(steps[1])
        and is_route(plan, steps[1], steps[1..])
        and games_along(plan, steps) == games_here + games_along(plan, steps[1..])
    }
  }

  Outlook {
    shortest: known[quickest].shortest.after(from, games_here),
    longest: known[slowest].longest.after(from, games_here),
    shortest_finished: shortest_finish(plan, known, from, id, games_here),
    can_get_stuck: places.any(place => known[place].can_get_stuck),
  }
}

// The shortest finished route from a wire that leads into this stage.
fn shortest_finish(
  plan: Plan,
  known: Map<Source, Outlook>,
  from: Source,
  id: StageId,
  games_here: Int,
) -> Route? {
  proved require plan.wires.get(from) is some(:seat(next, seat))
    and next == id
    and games_here == games_in_seat(plan, id, seat)
  proved require every source, outlook in known {
    is_shortest_finish(plan, source, outlook.shortest_finished)
  }

  claim is_shortest_finish(plan, from, result)

  finished = plan.places(id).filter_map(place => known[place].shortest_finished)
  (try finished.min_by(route => route.games)).after(from, games_here)
}

fn Route.after(self, step: Source, games: Int) -> Route {
  Route { steps: [step] + @steps, games: games + @games }
}

// The shortest and the longest route are real, no route has fewer or more games than they do, and
// unless the outlook warns of it, every route ends in the final ranking.
spec fn is_exact(plan: Plan, from: Source, outlook: Outlook) -> Bool {
  is_real(plan, from, outlook.shortest)
    and is_real(plan, from, outlook.longest)
    and is_shortest_finish(plan, from, outlook.shortest_finished)
    and every steps: List<Source> {
      if is_route(plan, from, steps) {
        outlook.shortest.games <= games_along(plan, steps) <= outlook.longest.games
          and (outlook.can_get_stuck or is_finished(plan, steps))
      }
    }
}

// It's real and finished, and no finished route has fewer games. It's none only if there's none.
spec fn is_shortest_finish(plan: Plan, from: Source, found: Route?) -> Bool {
  (if found is some(route) {
    is_real(plan, from, route) and is_finished(plan, route.steps)
  })
    and every steps: List<Source> {
      if is_route(plan, from, steps) and is_finished(plan, steps) {
        found is some(route) and route.games <= games_along(plan, steps)
      }
    }
}

spec fn is_finished(plan: Plan, steps: [Source]) -> Bool {
  steps.size > 0 and plan.wires.get(steps[steps.size - 1]) is some(:rank(_))
}

spec fn is_real(plan: Plan, from: Source, route: Route) -> Bool {
  is_route(plan, from, route.steps) and route.games == games_along(plan, route.steps)
}

// A route follows each wire, takes any place in the stage that it comes to, and stops only where
// no stage follows.
pub spec fn is_route(plan: Plan, from: Source, steps: [Source]) -> Bool {
  if steps.is_empty() or steps[0] != from { return false }
  some(:seat(id, _)) = plan.wires.get(from) else return steps.size == 1
  some(:place(of, index)) = steps.get(1) else return false
  of == id and 0 <= index < plan.stages[id].size and is_route(plan, steps[1], steps[1..])
}

// In each stage that it passes through, a team plays the games of the seat that it comes to.
pub spec fn games_along(plan: Plan, steps: [Source]) -> Int {
  if steps.size < 2 { return 0 }
  some(:seat(id, seat)) = plan.wires.get(steps[0]) else return 0
  games_in_seat(plan, id, seat) + games_along(plan, steps[1..])
}

// Whatever the results, a team is never sent back to a round that it has already played in.
pub proof fn nobody_goes_back(plan: Plan, from: Source, steps: [Source]) {
  require is_route(plan, from, steps)
  claim every j in 0..steps.size {
    every i in 0..j { round_of(plan, steps[i]) < round_of(plan, steps[j]) }
  }

  if steps.size > 1 { nobody_goes_back(plan, steps[1], steps[1..]) }
}

// Once nothing dangles, every team gets a final rank, whatever the results.
pub proof fn nobody_is_stranded(plan: Plan, from: Source, steps: [Source]) {
  require plan.has_source(from) and is_route(plan, from, steps)
  require every source: Source { plan.wires.has(source) or not plan.has_source(source) }
  claim plan.wires.get(steps[steps.size - 1]) is some(:rank(_))

  if steps.size > 1 { nobody_is_stranded(plan, steps[1], steps[1..]) }
}

pub spec fn round_of(plan: Plan, step: Source) -> Int {
  if step is :place(id, _) and plan.stages.get(id) is some(stage) { stage.round } else { 0 }
}
