// The lengths of games and breaks, and the button that fills in a timetable from them.
import icons { Icon }
import widgets/toasts
import ../desk
import ../editing
import ../rules/hall { max_courts }
import ../rules/settings { Settings }
import ../rules/timetable
import ./fields { TimeField }
import ./running_late { RunningLate }

pub view Times() {
  live now = desk.settings
  live has_times = timetable.has_times(desk.plan)

  <section>
    <h3>"Rest"</h3>
    <div class="field-grid">
      <label>
        "Minutes a game"
        <input
          inputmode="numeric"
          value={@now.game_minutes}
          on.change={set(Settings { ..@now, game_minutes: value })}
        />
      </label>
      <label>
        "Minutes of rest"
        <input
          inputmode="numeric"
          value={@now.rest_minutes}
          on.change={set(Settings { ..@now, rest_minutes: value })}
        />
      </label>
    </div>
    <p>
      "A wire with times at both ends shows the least rest that any team could get on it. From a group, that's counted from the group's last game, or from an earlier group's if it has nothing to play."
    </p>
  </section>
  <section>
    <h3>"The hall"</h3>
    <div class="field-grid">
      <label>
        "Opens"
        <TimeField
          time={@now.hall_opens}
          on.set={if value is some(time) { set(Settings { ..@now, hall_opens: time }) }}
        />
      </label>
      <label>
        "Closes"
        <TimeField
          time={@now.hall_closes}
          is_closing={true}
          on.set={if value is some(time) { set(Settings { ..@now, hall_closes: time }) }}
        />
      </label>
      <label>
        "Courts"
        <select value={@now.courts} on.change={set(Settings { ..@now, courts: value })}>
          for count in 1..=max_courts { <option value="{count}">"{count}"</option> }
        </select>
      </label>
      <label>
        "Changeover, min"
        <input
          inputmode="numeric"
          value={@now.changeover_minutes}
          on.change={set(Settings { ..@now, changeover_minutes: value })}
        />
      </label>
    </div>
    <p>"These are used to fill in times. Games that don't fit go on to the next day."</p>
  </section>
  <div class="row">
    <button class="primary" disabled={desk.plan.stages.is_empty()} on.click={fill()}>
      <Icon name={icons.clock}/>
      if @has_times { "Redo all times" } else { "Fill in times" }
    </button>
    <button disabled={not @has_times} on.click={editing.change(:clear_times)}>"Clear times"</button>
  </div>
  <p>"To set one game's time or court, click its card."</p>
  <RunningLate/>
}

fn set(settings: Settings) { editing.change(:settings(settings)) }

fn fill() {
  if editing.change(:fill_times) {
    toasts.show("Every game has a time and a court.", kind: :success)
  }
}
