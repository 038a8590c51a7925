// Where and when a game can be played: the courts, the days and the times of day.

pub const max_courts = 12
pub const max_days = 7
pub const minutes_a_day = 24 * 60

// Courts count from 1, as they do on the page.
pub type Court = Int where 1 <= it <= max_courts

// Days count from 0 throughout the code. Only `words.day` adds the 1 that the page shows.
pub type Day = Int where 0 <= it < max_days

// Minutes since midnight on the same day.
pub type TimeOfDay = Int where 0 <= it < minutes_a_day

// Minutes since midnight on the tournament's first day.
pub type Minute = Int where 0 <= it < max_days * minutes_a_day

// These two take more than a Minute, since a game that starts on the last day may end on the next.
pub fn day_of(minute: Int) -> Int { minute / minutes_a_day }
pub fn time_of_day(minute: Int) -> TimeOfDay { minute % minutes_a_day }

pub fn minute_at(day: Day, time: TimeOfDay) -> Minute {
  claim day_of(result) == day and time_of_day(result) == time

  day * minutes_a_day + time
}

expect minute_at(0, 545) == 545 and minute_at(6, 1439) == 10_079
