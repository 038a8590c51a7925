// The form that delays the rest of a day's games.
import widgets/toasts
import ../desk
import ../double_clicks
import ../editing
import ../rules/delays { Delay, DelayLength }
import ../rules/hall { Court, Day }
import ../rules/timetable
import ../words
import ./fields { CourtOptions, DayOptions }

// The time and the minutes are kept as they're typed. A field that went back to its last good value
// would repeat the last delay after a slip.
pub view RunningLate() {
  var court: Court? = none
  var day: Day = 0
  var time = ""
  var minutes = ""

  <section class="running-late">
    <h3>"Running late"</h3>
    <form aria-label="Running late" on.submit={delay_games(@court, @day, @time, @minutes)}>
      <div class="field-grid">
        <label>
          "Court"
          <select value={edit @court}>
            <option value="">"All courts"</option>
            <CourtOptions/>
          </select>
        </label>
        <label>
          "Day"
          <select value={edit @day}>
            <DayOptions/>
          </select>
        </label>
        <label>
          "From time"
          <input inputmode="decimal" autocomplete="off" placeholder="hh:mm" value={edit @time}/>
        </label>
        <label>
          "Minutes later"
          <input inputmode="numeric" autocomplete="off" placeholder="1–180" value={edit @minutes}/>
        </label>
      </div>
      <button
        disabled={not timetable.has_times(desk.plan)}
        on.click={double_clicks.count_as_one(event)}
      >
        "Delay games"
      </button>
    </form>
  </section>
}

fn delay_games(court: Court?, day: Day, typed_time: Str, typed_minutes: Str) {
  from = words.read_time(typed_time)
    else return toasts.show("Write the time to delay from, as 9:30 or 1415.", kind: :error)
  minutes = read_minutes(typed_minutes)
    else return toasts.show("Enter a whole number of minutes from 1 to 180.", kind: :error)
  delay = Delay { court, day, from, minutes }
  count = delay.game_count(desk.plan)
  if not editing.change(:delay(delay)) { return }
  if count == 0 {
    toasts.show("No games to move.")
  } else {
    toasts.show("{count.with_noun("game", "games")} moved {minutes} min later.", kind: :success)
  }
}

fn read_minutes(text: Str) -> DelayLength? { DelayLength.of(try text.trim().to_int()) }

expect read_minutes("1") == 1 and read_minutes(" 180 ") == 180
expect read_minutes(each("", "0", "181", "-5", "2.5", "2,5", "1e2", "5 min")) is none
