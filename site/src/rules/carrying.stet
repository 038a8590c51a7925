// Which games are carried over from an earlier group, and so aren't played. That isn't saved, but
// follows from the wires.
import ./plan { Plan, Source, StageId, Target }
import ./stage { Pairing }

// Where a carried game comes from: a group, and the places that its two teams took there.
pub data Origin { group: StageId, home: Int, away: Int }

// The stage carries results over, and these two seats are wired straight from places of one group.
pub spec fn is_origin(plan: Plan, id: StageId, home: Int, away: Int, origin: Origin) -> Bool {
  home != away
    and plan.wires.get(:place(origin.group, origin.home)) == Target.seat(id, home)
    and plan.wires.get(:place(origin.group, origin.away)) == Target.seat(id, away)
    and plan.stages[origin.group].size > 2
    and plan.stages[id].carries
}

pub spec fn is_carried(plan: Plan, id: StageId, home: Int, away: Int) -> Bool {
  any origin: Origin { is_origin(plan, id, home, away, origin) }
}

// The group that a wire could bring results from. None come from a match.
pub fn group_of(plan: Plan, from: Source) -> StageId? {
  if from is :place(id, _) and not plan.stages[id].is_match() { id } else { none }
}

// What one stage carries over. It has the group and the place of each seat that brings results.
pub type Carryover { places: Map<Int, (StageId, Int)> = Map() }

pub fn Carryover.new(plan: Plan, id: StageId) -> Carryover {
  claim every home: Int, away: Int, origin: Origin {
    (result.origin(home, away) == origin) == is_origin(plan, id, home, away, origin)
  }

  claim every home: Int, away: Int { result.has(home, away) == is_carried(plan, id, home, away) }

  if not plan.stages[id].carries { return Carryover {} }
  var places = Map<Int, (StageId, Int)>()
  for from, to in plan.wires {
    invariant every seat: Int, group: StageId, index: Int {
      (places.get(seat) == (group, index))
        == (plan.wires.get(:place(group, index)) == Target.seat(id, seat)
          and plan.stages[group].size > 2
          and not _rest.has(:place(group, index)))
    }

    if to is :seat(of, seat) and of == id and from is :place(_, index) {
      if group_of(plan, from) is some(group) { places[seat] = (group, index) }
    }
  }

  Carryover { places }
}

// It's none if the game between these seats is played.
pub fn Carryover.origin(self, home: Int, away: Int) -> Origin? {
  (group, first) = try @places.get(home)
  (other, second) = try @places.get(away)
  if home != away and group == other { Origin { group, home: first, away: second } } else { none }
}

pub fn Carryover.has(self, home: Int, away: Int) -> Bool { @origin(home, away) is not none }

pub fn games_to_play(plan: Plan, id: StageId) -> List<Pairing> {
  claim every game: Pairing {
    result.has(game)
      == (game.away < plan.stages[id].size and not is_carried(plan, id, game.home, game.away))
  }

  carried = Carryover(plan, id)
  plan.stages[id].pairings().filter(game => not carried.has(game.home, game.away))
}
