// What the page calls things, and how it reads a time back.
import ./rules/hall { TimeOfDay, day_of, time_of_day }
import ./rules/plan { Plan, Refusal, Source, StageId, Target }
import ./rules/stage { Stage }

// "1st" for index 0, and so on.
pub fn ordinal(index: Int) -> Text {
  number = index + 1
  ending = match (number % 100 / 10, number % 10) {
    (1, _) => "th"
    (_, 1) => "st"
    (_, 2) => "nd"
    (_, 3) => "rd"
    else => "th"
  }

  "{number}{ending}"
}

pub fn place(stage: Stage, index: Int) -> Text {
  if not stage.is_match() { ordinal(index) } else if index == 0 { "Winner" } else { "Loser" }
}

pub fn preposition(stage: Stage) -> Text {
  if stage.is_match() { "of" } else { "in" }
}

pub fn source(plan: Plan, from: Source) -> Text {
  match from {
    :team(id) => plan.teams[id]
    :place(id, index) => {
      stage = plan.stages[id]
      "{place(stage, index)} {preposition(stage)} {stage.name}"
    }
  }
}

// The same, for where there's little room.
pub fn short_source(plan: Plan, from: Source) -> Text {
  :place(id, index) = from else return source(plan, from)
  stage = plan.stages[id]
  if stage.is_match() { "{place(stage, index)[..1]} {stage.name}" } else { source(plan, from) }
}

pub fn target(plan: Plan, to: Target) -> Text {
  match to {
    :seat(id, index) => "{plan.stages[id].name}, slot {index + 1}"
    :rank(index) => "{ordinal(index)} overall"
  }
}

// A seat goes by whatever leads to it, or else by its number.
pub fn slot(plan: Plan, feeders: Map<Target, Source>, stage: StageId, seat: Int) -> Text {
  if feeders.get(:seat(stage, seat)) is some(from) { source(plan, from) } else { "Slot {seat + 1}" }
}

pub fn list(items: [Text], last_word: Str = "and") -> Text {
  if items.size < 2 { return items.join("") }
  "{items[..items.size - 1].join(", ")} {last_word} {items[items.size - 1]}"
}

pub fn range(low: Int, high: Int) -> Text {
  if low == high { "{low}" } else { "{low}–{high}" }
}

pub fn games(low: Int, high: Int) -> Text {
  "{range(low, high)} {if high == 1 and low == 1 { "game" } else { "games" }}"
}

// Less than no rest means that a team would be due in two games at once.
pub fn rest(minutes: Int) -> Text {
  if minutes < 0 { "an overlap of {-minutes} min" } else { "{minutes} min of rest" }
}

pub fn refusal(plan: Plan, reason: Refusal) -> Text {
  match reason {
    :gone => "That's no longer on the board."
    :wrong_round(from, to) if from == to => "{plan.stages[from].name} can't feed itself."
    :wrong_round(from, to) => {
      "{plan.stages[from].name} can't feed {plan.stages[to].name} unless that's in a later round."
    }
    :wrong_time(from, to) => {
      (before, after) = (plan.stages[from].name, plan.stages[to].name)
      "{before} can't feed {after} unless that starts later. Change or clear a time first."
    }
  }
}

pub fn day(index: Int) -> Text { "Day {index + 1}" }

pub fn clock(minute: TimeOfDay) -> Text {
  "{(minute / 60).zero_pad(2)}:{(minute % 60).zero_pad(2)}"
}

// Reads what `clock` writes, and also "9:30", the Danish "9.30", "930" or just "9".
pub fn read_time(text: Str, is_closing: Bool = false) -> TimeOfDay? {
  spelled = text.trim().replace(".", ":").replace(",", ":")
  (hours, minutes) = match spelled.split(':').list() {
    [digits] if digits.size <= 2 => (try digits.parse_digits(10), 0)
    [digits] if digits.size <= 4 => {
      number = try digits.parse_digits(10)
      (number / 100, number % 100)
    }
    [hour, minute] if minute.size == 2 => (try hour.parse_digits(10), try minute.parse_digits(10))
    else => return none
  }

  if is_closing and hours == 24 and minutes == 0 { return 0 }
  if hours < 24 and minutes < 60 { hours * 60 + minutes } else { none }
}

pub fn time(minute: Int) -> Text { on_day(day_of(minute), clock(time_of_day(minute))) }

// When something ends, midnight belongs to the day that's over.
pub fn end_time(minute: Int) -> Text {
  if time_of_day(minute) == 0 { on_day(day_of(minute) - 1, "24:00") } else { time(minute) }
}

// Only a time after the first day says which day it's on.
fn on_day(index: Int, on_the_clock: Str) -> Text {
  if index == 0 { on_the_clock } else { "{day(index)}, {on_the_clock}" }
}

expect [0, 1, 2, 3, 10, 11, 12, 20].map(ordinal)
  == ["1st", "2nd", "3rd", "4th", "11th", "12th", "13th", "21st"]

expect time(545) == "09:05" and time(1440 + 600) == "Day 2, 10:00"
expect time(1440) == "Day 2, 00:00"
expect [1439, 1440, 1441, 7200].map(end_time) == ["23:59", "24:00", "Day 2, 00:01", "Day 5, 24:00"]
expect end_time(7 * 1440 + 20) == "Day 8, 00:20"

expect read_time(each("9:30", "09.30", " 930", "0930")) == 570 and read_time("14") == 840
expect read_time(each("24:00", "9:60", "9:3", "-1", "noon", "1:2:3", ":30", "12345")) is none
expect read_time(each("24:00", "24", "2400", "24.00", "0:00"), is_closing: true) == 0
expect read_time(each("24:01", "25:00"), is_closing: true) is none

test "every time of day reads back as it's written" {
  for minute in 0..1440 { expect read_time(clock(minute)) == minute }
}
