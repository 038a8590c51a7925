// Where everything is on the board, in pixels before any zoom. Each round is a column of cards,
// and the final ranking is the column after the last.
import ../rules/plan { Plan, Source, StageId, Target }
import ../rules/stage { Round }

pub const card_width = 200
pub const column_width = 256
pub const ranking_width = 164
pub const title_height = 30
pub const row_height = 26
pub const rank_height = 34

// The most wires cross after the first round, so they get more room there.
const fan_room = 44

// The room above the cards, for the rounds' headings.
const top = 44
const card_padding = 4
const card_gap = 18

// Two ranks take the room of one match, so a column of matches lines up with the ranking.
const rank_pitch = 52

// How far outside a seat or a rank a wire can be dropped, and still land on it.
const reach = 24

pub data Point { x: Int, y: Int }
pub data Card { round: Round, x: Int, y: Int, height: Int }

pub type Layout {
  pub readonly cards: Map<StageId, Card>,
  pub readonly rounds: Round,
  pub readonly rank_count: Int,
}

pub fn Layout.new(plan: Plan, rounds: Round) -> Layout {
  var cards = Map<StageId, Card>(), next_y = List.filled(stage.max_rounds + 1, top)
  for id in plan.in_order() {
    round = plan.stages[id].round
    height = title_height + plan.stages[id].size * row_height + card_padding
    cards[id] = Card { round, x: column_x(round), y: next_y[round], height }
    next_y[round] += height + card_gap
  }

  Layout { cards, rounds, rank_count: plan.teams.size }
}

pub fn column_x(round: Int) -> Int {
  if round == 1 { 0 } else { (round - 1) * column_width + fan_room }
}

pub fn Layout.ranking_x(self) -> Int { column_x(@rounds + 1) }
pub fn Layout.width(self) -> Int { @ranking_x() + ranking_width }

pub fn Layout.height(self) -> Int {
  cards_end = @cards.values().map(card => card.y + card.height + card_gap).max() else 0
  max(cards_end, top + max(@rank_count, 8) * rank_pitch)
}

fn Card.row_y(self, index: Int) -> Int { @y + title_height + index * row_height + row_height / 2 }

// Where a wire leaves. A team has no such point, since its name is written in its seat.
pub fn Layout.start_of(self, source: Source) -> Point? {
  :place(id, index) = source else return none
  card = try @cards.get(id)
  Point { x: card.x + card_width, y: card.row_y(index) }
}

pub fn Layout.end_of(self, target: Target) -> Point {
  match target {
    :seat(id, index) => Point { x: @cards[id].x, y: @cards[id].row_y(index) }
    :rank(index) => Point { x: @ranking_x(), y: top + title_height + index * rank_pitch }
  }
}

// The seat or rank that a wire lands on if it's dropped here.
pub fn Layout.target_at(self, point: Point) -> Target? {
  for id, card in @cards {
    is_inside =
      card.x - reach <= point.x < card.x + card_width and card.y <= point.y < card.y + card.height
    if is_inside {
      last_row = (card.height - title_height) / row_height - 1
      return :seat(id, ((point.y - card.y - title_height) / row_height).clamp(0, last_row))
    }
  }

  rank = (point.y - @end_of(:rank(0)).y + rank_pitch / 2).floor_div(rank_pitch)
  is_in_ranking = @ranking_x() - reach <= point.x < @width() and 0 <= rank < @rank_count
  if is_in_ranking { :rank(rank) } else { none }
}

// A place for a card among the others: its round, how many are above it, and the line between them.
pub data Gap { round: Round, row: Int, y: Int }

// Where a card that's being moved goes if it's dropped here.
pub fn Layout.gap_at(self, point: Point, moved: StageId) -> Gap {
  column = (point.x - fan_room + (column_width - card_width) / 2).floor_div(column_width)
  round = (column + 1).clamp(1, @rounds)
  above = @cards
    .filter(
      (id, card) => id != moved and card.round == round and card.y + card.height / 2 < point.y
    )
    .values()
  y = above.map(card => card.y + card.height + card_gap).max() else top
  Gap { round, row: above.size, y: y - card_gap / 2 }
}

// Whether a wire could cross this round's column at this height without touching a card.
pub fn Layout.is_clear(self, round: Int, y: Int) -> Bool {
  y >= top
    and not @cards.any(
      (_, card) => card.round == round and card.y - 4 <= y <= card.y + card.height + 4
    )
}
