// What the page calls things.
import ./rules/plan { Plan, Refusal, Source, StageId, Target }
import ./rules/stage { Stage, minutes_a_day }

// "1st" for index 0, and so on.
pub fn ordinal(index: Int) -> Text {
  number = index + 1
  ending = match (number % 100 / 10, number % 10) {
    (1, _) => "th"
    (_, 1) => "st"
    (_, 2) => "nd"
    (_, 3) => "rd"
    else => "th"
  }

  "{number}{ending}"
}

pub fn place(stage: Stage, index: Int) -> Text {
  if not stage.is_match() { ordinal(index) } else if index == 0 { "Winner" } else { "Loser" }
}

pub fn preposition(stage: Stage) -> Text {
  if stage.is_match() { "of" } else { "in" }
}

pub fn source(plan: Plan, from: Source) -> Text {
  match from {
    :team(id) => plan.teams[id]
    :place(id, index) => {
      stage = plan.stages[id]
      "{place(stage, index)} {preposition(stage)} {stage.name}"
    }
  }
}

// The same, for where there's little room.
pub fn short_source(plan: Plan, from: Source) -> Text {
  :place(id, index) = from else return source(plan, from)
  stage = plan.stages[id]
  if stage.is_match() { "{place(stage, index)[..1]} {stage.name}" } else { source(plan, from) }
}

pub fn target(plan: Plan, to: Target) -> Text {
  match to {
    :seat(id, index) => "{plan.stages[id].name}, slot {index + 1}"
    :rank(index) => "{ordinal(index)} overall"
  }
}

// A seat goes by whatever leads to it, or else by its number.
pub fn slot(plan: Plan, feeders: Map<Target, Source>, stage: StageId, seat: Int) -> Text {
  if feeders.get(:seat(stage, seat)) is some(from) { source(plan, from) } else { "Slot {seat + 1}" }
}

pub fn list(items: [Text], last_word: Str = "and") -> Text {
  if items.size < 2 { return items.join("") }
  "{items[..items.size - 1].join(", ")} {last_word} {items[items.size - 1]}"
}

pub fn range(low: Int, high: Int) -> Text {
  if low == high { "{low}" } else { "{low}–{high}" }
}

pub fn games(low: Int, high: Int) -> Text {
  "{range(low, high)} {if high == 1 and low == 1 { "game" } else { "games" }}"
}

// Less than no rest means that a team would be due in two games at once.
pub fn rest(minutes: Int) -> Text {
  if minutes < 0 { "an overlap of {-minutes} min" } else { "{minutes} min of rest" }
}

pub fn refusal(plan: Plan, reason: Refusal) -> Text {
  match reason {
    :gone => "That's no longer on the board."
    :wrong_round(from, to) if from == to => "{plan.stages[from].name} can't feed itself."
    :wrong_round(from, to) => {
      "{plan.stages[from].name} can't feed {plan.stages[to].name} unless that's in a later round."
    }
    :wrong_time(from, to) => {
      (before, after) = (plan.stages[from].name, plan.stages[to].name)
      "{before} can't feed {after} unless that starts later. Change or clear a time first."
    }
  }
}

pub fn clock(minute: Int) -> Text {
  "{(minute % minutes_a_day / 60).zero_pad(2)}:{(minute % 60).zero_pad(2)}"
}

pub fn time(minute: Int) -> Text { on_day(minute / minutes_a_day + 1, clock(minute)) }

// When something ends, midnight belongs to the day that's over.
pub fn end_time(minute: Int) -> Text {
  if minute % minutes_a_day == 0 { on_day(minute / minutes_a_day, "24:00") } else { time(minute) }
}

// Only a time after the first day says which day it's on.
fn on_day(day: Int, time_of_day: Str) -> Text {
  if day == 1 { time_of_day } else { "Day {day}, {time_of_day}" }
}

expect [0, 1, 2, 3, 10, 11, 12, 20].map(ordinal)
  == ["1st", "2nd", "3rd", "4th", "11th", "12th", "13th", "21st"]

expect time(545) == "09:05" and time(1440 + 600) == "Day 2, 10:00"
expect time(1440) == "Day 2, 00:00"
expect [1439, 1440, 1441, 7200].map(end_time) == ["23:59", "24:00", "Day 2, 00:01", "Day 5, 24:00"]
