// Ready-made formats to start from. In each, group rivals can meet again only in a game that
// settles final places.
import ./names { are_same }
import ./plan { Plan, Source, Target }
import ./stage { Round, Stage }

pub table Format | title: Str                 | summary: Str {
  four_groups    | "Four groups"              | "14 teams, 5 or 6 games each"
  two_groups     | "Two groups of seven"      | "14 teams, 7 or 8 games each"
  main_round     | "Main round"               | "14 teams, 5 to 7 games each"
  knockout       | "Knockout for every place" | "8 teams, 3 games each"
  blank          | "An empty board"           | "Your teams, and nothing drawn"
}

const towns: List<Text> = [
  "Skagen", "Hobro", "Løgstør", "Thisted", "Skive", "Struer", "Lemvig", "Nibe", "Aars", "Sæby",
  "Brovst", "Hadsund", "Hirtshals", "Nykøbing",
]

// The plan has as many of these teams as it needs, and some towns from Jutland if they're too few.
pub fn Format.plan(self, teams: [Text] = []) -> Plan {
  team_count = match self {
    :four_groups | :two_groups | :main_round => 14
    :knockout => 8
    :blank => if teams.is_empty() { 14 } else { teams.size }
  }

  names = teams + towns.filter(town => not teams.any(team => are_same(team, town)))
  var draft = Draft(names[..team_count])
  match self {
    :four_groups => draft.four_groups()
    :two_groups => draft.two_groups()
    :main_round => draft.main_round()
    :knockout => draft.knockout()
    :blank => {}
  }

  draft.plan
}

// A plan that's being written down, from its first round to its last.
type Draft { plan: Plan, ranks_given: Int = 0 }

fn Draft.new(names: [Text]) -> Draft {
  var plan = Plan()
  plan.set_teams(Map.of_pairs(List.filled_by(names.size, at => (at + 1, names[at]))))
  Draft { plan }
}

fn Draft.groups_a_to_d(edit self) -> [List<Source>; 4] {
  a = @add("Group A", 1, numbered(1, 4))
  b = @add("Group B", 1, numbered(5, 8))
  c = @add("Group C", 1, numbered(9, 11))
  d = @add("Group D", 1, numbered(12, 14))
  [a, b, c, d]
}

fn Draft.four_groups(edit self) {
  [a, b, c, d] = @groups_a_to_d()
  @last_eight(2, [a[0], b[1], c[0], d[1], b[0], a[1], d[0], c[1]])
  e = @add("Group E", 2, [a[2], b[3], c[2]])
  f = @add("Group F", 2, [a[3], b[2], d[2]])
  for place in 0..3 { @decider(3, [e[place], f[place]]) }
}

fn Draft.two_groups(edit self) {
  a = @add("Group A", 1, numbered(1, 7))
  b = @add("Group B", 1, numbered(8, 14))
  @last_four("Semi-final", 2, [a[0], b[1], b[0], a[1]])
  for place in 2..7 { @decider(3, [a[place], b[place]]) }
}

fn Draft.main_round(edit self) {
  [a, b, c, d] = @groups_a_to_d()
  first = @add("Main 1", 2, [a[0], a[1], b[0], b[1]], carries: true)
  second = @add("Main 2", 2, [c[0], c[1], d[0], d[1]], carries: true)
  placement = @add("Placement", 2, [a[2], a[3], b[2], b[3], c[2], d[2]], carries: true)
  @last_four("Semi-final", 3, [first[0], second[1], second[0], first[1]])
  for place in 2..4 { @decider(3, [first[place], second[place]]) }
  @rank(placement)
}

fn Draft.knockout(edit self) { @last_eight(1, numbered(1, 8)) }

// Quarter-finals, whose losers play on for places 5 to 8.
fn Draft.last_eight(edit self, round: Round, entrants: [Source]) {
  var winners = List<Source>(), losers = List<Source>()
  for at in 0..4 {
    outcomes = @add("Quarter {at + 1}", round, entrants[2 * at..2 * at + 2])
    winners.push(outcomes[0])
    losers.push(outcomes[1])
  }

  @last_four("Semi-final", round + 1, winners)
  @last_four("5–8 semi", round + 1, losers)
}

fn Draft.last_four(edit self, name: Str, round: Round, entrants: [Source]) {
  first = @add("{name} 1", round, entrants[..2])
  second = @add("{name} 2", round, entrants[2..])
  @decider(round + 1, [first[0], second[0]])
  @decider(round + 1, [first[1], second[1]])
}

// A match for the next two final places.
fn Draft.decider(edit self, round: Round, entrants: [Source]) {
  name = match @ranks_given {
    0 => "Final"
    2 => "Bronze match"
    else => "{@ranks_given + 1}th place"
  }

  outcomes = @add(name, round, entrants)
  @rank(outcomes)
}

// Gives these the next final places.
fn Draft.rank(edit self, outcomes: [Source]) {
  for outcome in outcomes {
    @wire(outcome, :rank(@ranks_given))
    @ranks_given += 1
  }
}

// Adds a stage with a seat for each entrant, and returns its places.
fn Draft.add(
  edit self,
  name: Str,
  round: Round,
  entrants: [Source],
  carries: Bool = false,
) -> List<Source> {
  id = @plan.stages.size + 1
  var stages = copy @plan.stages
  stages[id] = Stage(name, entrants.size, round, row: id)
  if carries { stages[id].set_carrying(true) }
  @plan.set_stages(stages) catch _ { panic("a new stage has no wires to turn backward") }
  for seat, entrant in entrants { @wire(entrant, :seat(id, seat)) }
  @plan.places(id)
}

fn Draft.wire(edit self, from: Source, to: Target) {
  @plan.connect(from, to) catch _ { panic("a format only has wires that run forward") }
}

fn numbered(first: Int, last: Int) -> List<Source> {
  List.filled_by(last - first + 1, at => Source.team(first + at))
}
