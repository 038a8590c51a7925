import ./chronology
import ./clashes { court_clashes }
import ./formats { Format }
import ./game_counts
import ./rest
import ./samples { id_of, random_carrying_plan, random_plan }

fn start_of(stages: Stages, plan: Plan, name: Str) -> Int {
  stages[id_of(plan, name)].bookings[stage.only_game].start
}

test "a knockout on two courts goes on into a second day" {
  plan = Format.knockout.plan()
  settings = Settings { courts: 2, hall_opens: 600, hall_closes: 715 }
  stages = with_times(plan, settings) else panic("it fits")
  names = ["Quarter 2", "Quarter 3", "Semi-final 1", "Semi-final 2", "7th place", "Final"]
  expect names.map(name => start_of(stages, plan, name)) == [600, 630, 660, 690, 2040, 2070]
}

test "nothing fits in a hall that closes before a game is over" {
  expect with_times(Format.knockout.plan(), Settings { hall_opens: 600, hall_closes: 624 }) is none
}

test "times that are filled in pass every check" (seed: u32, settings: Settings) {
  var plan = each(random_plan(seed, cut_one_in: 10), random_carrying_plan(seed, cut_one_in: 10))
  plan.set_stages(with_times(plan, settings) else return)
  expect rest.short_wires(plan, settings) == [] and rest.short_breaks(plan, settings) == []
  expect court_clashes(plan, settings) == [] and chronology.backward_pair(plan) is none
  expect timetable.games(plan).size == game_counts.total_to_play(plan)
  expect plan.stages.values().sum(stage => stage.bookings.size) == timetable.games(plan).size
  for game in timetable.games(plan) {
    booking = game.booking(plan) else panic("every game has a time")
    expect booking.court <= settings.courts
    closes = if settings.hall_closes == 0 { 24 * 60 } else { settings.hall_closes }
    expect settings.hall_opens <= booking.start % 1440 <= closes - settings.game_minutes
  }
}

test "no game starts after the final" {
  plan = Format.four_groups.plan()
  stages = with_times(plan, Settings { courts: each(1..=6) }) else panic("it fits")
  expect stages.values().filter_map(stage => rest.last_start(stage)).max()
    == start_of(stages, plan, "Final")
}

test "no room is left for carried games, but there's rest past groups with nothing to play" {
  plan = samples.with_idle_groups()
  stages = with_times(plan, Settings {}) else panic("it fits")
  expect rest.last_start(stages[1]) == 11 * 60 and start_of(stages, plan, "Final") == 12 * 60
}
