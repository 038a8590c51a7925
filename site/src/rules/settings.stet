// What the organizer asks of her format and her timetable.
import json { Json }
import ./hall { Court, TimeOfDay, minutes_a_day }

pub type GamesWanted = Int where 0 <= it <= 30, "Enter a number from 0 to 30."
pub type GameLength = Int where 5 <= it <= 180, "Enter from 5 to 180 minutes."
pub type Pause = Int where 0 <= it <= 600, "Enter from 0 to 600 minutes."

pub data Settings is Json {
  games_wanted: GamesWanted = 5,
  game_minutes: GameLength = 25,
  rest_minutes: Pause = 30,
  // The rest are only used to fill in times.
  changeover_minutes: Pause = 5,
  courts: Court = 3,
  hall_opens: TimeOfDay = 9 * 60,
  hall_closes: TimeOfDay = 20 * 60,  // 0 is the midnight that ends the day.
}

// Whether a game that starts at this minute of a day is over by the time that the hall closes.
pub fn Settings.ends_in_time(self, start: Int) -> Bool {
  start + @game_minutes <= if @hall_closes == 0 { minutes_a_day } else { @hall_closes }
}
