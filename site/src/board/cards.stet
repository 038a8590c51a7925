// The cards for groups, matches and final ranks.
import ../desk
import ../double_clicks
import ../editing
import ../focus
import ../rules/plan { Source, StageId, Target }
import ../rules/stage { Stage, only_game }
import ../rules/standings
import ../rules/timetable { Game }
import ../rules/trial
import ../words
import ./camera
import ./crossing { Crossing }
import ./hand
import ./hues
import ./layout { Card, column_x, rank_height }

pub view StageCard(id: StageId, card: Card) {
  stage = desk.plan.stages.get(id) else return

  <article
    class="stage"
    aria-label={stage.name}
    class.lit={focus.lit_stages.has(id)}
    class.lifted={hand.card == id}
    data-hue={hues.of(id)}
    style.left="{card.x}px"
    style.top="{card.y}px"
    style.height="{card.height}px"
  >
    <button
      class="plain title"
      aria-label="Edit {stage.name}"
      on.pointerdown={hand.grab(event, :card(id))}
      on.pointermove={}  // This keeps a click that slips, as `hand.grab` explains.
      on.click={if hand.is_click(event) { open(id) }}
    >
      <b>{stage.name}</b><small>{when(stage)}</small>
    </button>
    <div class="notes">
      if stage.carries { <span class="carries">"Carries results"</span> }
      if desk.report.rematches.any(found => found is :rematch(at, _) and at == id) {
        <span class="flag">"Early rematch"</span>
      }
    </div>
    <div class="seats">
      for index in 0..stage.size { <Seat target={:seat(id, index)}/> }
    </div>
    <Crossing id={id} size={stage.size}/>
    <div class="places">
      for index in 0..stage.size {
        <Place from={:place(id, index)} label={words.place(stage, index)}/>
      }
    </div>
  </article>
}

fn open(id: StageId) {
  hand.let_go()
  focus.choose(:stage(id))
}

// When a match starts, or a group's first game does.
fn when(stage: Stage) -> Text {
  start = stage.bookings.values().map(booking => booking.start).min() else return ""
  if stage.is_match() { words.time(start) } else { "from {words.time(start)}" }
}

// Dragging a seat takes the wire or the team that's in it somewhere else.
view Seat(target: Target) {
  live feeder = desk.feeders.get(target)
  live team = desk.team_at(target)
  live label: Text = match (@team, @feeder) {
    (some(id), _) => desk.plan.teams[id]
    (none, some(from)) => words.short_source(desk.plan, from)
    (none, none) => "Empty"
  }

  <button
    class="plain seat"
    class.loose={@feeder is none}
    class.team={@team is not none}
    class.open={hand.wire is some(from) and desk.plan.can_connect(from, target)}
    class.lit={@feeder is some(from) and focus.lit_wires.has(from)}
    class.aimed={hand.aimed_at == target}
    aria-label={words.target(desk.plan, target)}
    aria-description={@label}
    on.pointerdown={if @feeder is some(from) { hand.grab(event, :wire(from)) }}
    on.pointermove={}  // This keeps a click that slips, as `hand.grab` explains.
    on.click={if hand.is_click(event) and not double_clicks.is_repeat(event) { press_seat(target) }}
  >
    <span>{@label}</span>
    if tally(target) is some(number) { <b>"{number}"</b> }
  </button>
}

// A team's goals in a match, or its points in a group.
fn tally(target: Target) -> Int? {
  :seat(id, seat) = target else return none
  stage = try desk.trial.sheets.get(id)
  if stage.scores.is_empty() or not desk.has_all_teams(id) { return none }
  line = try standings.standings(stage).first_where(it => it.seat == seat)
  if stage.is_match() { line.scored } else { line.points }
}

// With no wire in hand, a seat opens its card, or in the Trial tab wins its match. A rank follows
// its team, or picks up its wire if it has no team yet.
fn press_seat(target: Target) {
  if hand.wire is not none { return hand.plug_in(target) }
  match target {
    :seat(id, seat) => {
      stage = desk.plan.stages[id]
      if focus.tab != :trial or not stage.is_match() or not desk.has_all_teams(id) {
        return open(id)
      }

      editing.change(:score(Game { stage: id, pairing: only_game }, trial.win_for(stage, seat)))
    }
    :rank(_) => if desk.team_at(target) is some(team) {
      focus.toggle(:team(team))
    } else if desk.feeders.get(target) is some(from) {
      hand.pick_up(from)
    }
  }
}

view Place(from: Source, label: Str) {
  <button
    class="plain place"
    class.loose={not desk.plan.wires.has(from)}
    aria-label={words.source(desk.plan, from)}
    aria-pressed={hand.wire == from}
    on.pointerdown={hand.grab(event, :wire(from))}
    on.pointermove={}  // This keeps a click that slips, as `hand.grab` explains.
    on.click={if hand.is_click(event) { hand.pick_up(from) }}
  >
    {label}
  </button>
}

pub view RankCard(index: Int) {
  live end = camera.layout.end_of(:rank(index))

  <div
    class="rank"
    class.lit={focus.subject is :finding(:empty_ranks(ranks)) and ranks.has(index)}
    data-rank={index + 1}
    style.left="{@end.x}px"
    style.top="{@end.y - rank_height / 2}px"
  >
    <b>"{index + 1}"</b>
    <Seat target={:rank(index)}/>
  </div>
}

// A card that's being moved shows as its name at the pointer, and a line where it will land.
pub view CardInHand() {
  id = hand.card else return
  pointer = hand.pointer else return
  gap = camera.layout.gap_at(pointer, id)

  <div class="landing" style.left="{column_x(gap.round)}px" style.top="{gap.y}px"></div>
  <div class="dragged-name" style.left="{pointer.x}px" style.top="{pointer.y}px">
    {desk.plan.stages[id].name}
  </div>
}
