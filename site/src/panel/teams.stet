// The teams, each with the games that it could play. Following one lights up all its paths.
import icons { Icon }
import storage
import unicode
import ../board/hand
import ../desk
import ../editing
import ../focus
import ../rules/outlook { Route }
import ../rules/plan { TeamId }
import ../rules/settings { Settings }
import ../rules/tracing
import ../words
import ./fields { NameField }

pub view Teams() {
  <label class="inline-field">
    "Games that everyone should get"
    <input
      inputmode="numeric"
      value={desk.settings.games_wanted}
      on.change={editing.change(:settings(Settings { ..desk.settings, games_wanted: value }))}
    />
  </label>
  if desk.plan.teams.is_empty() { <p>"There are no teams yet."</p> }
  <ul class="teams" tabindex="-1">
    for id, name in desk.plan.teams { <Team id={id} name={name}/> }
  </ul>
  <NewTeams/>
}

view Team(id: TeamId, name: Str) {
  outlook = desk.outlooks.get(:team(id)) else return
  is_followed = focus.subject == :team(id)

  <li class.followed={is_followed}>
    <NameField
      aria-label="Name of {name}"
      name={name}
      on.rename={editing.change(:rename_team(id, value))}
    />
    <button
      class="ghost small games"
      class.danger={outlook.can_get_stuck or outlook.shortest.games < desk.settings.games_wanted}
      aria-label="Follow {name}"
      aria-pressed={is_followed}
      on.click={follow(id)}
    >
      {words.games(outlook.shortest.games, outlook.longest.games)}<Icon name={icons.route}/>
    </button>
    <button class="ghost icon small" aria-label="Remove {name}" on.click={remove(id)}>
      <Icon name={icons.x}/>
    </button>
    if is_followed {
      <dl class="paths">
        if outlook.shortest.games == outlook.longest.games {
          <dt>"Every path"</dt><dd>{words.games(outlook.shortest.games, outlook.longest.games)}</dd>
        } else {
          <dt>"Fewest"</dt><dd>{describe(outlook.shortest)}</dd>
          <dt>"Most"</dt><dd>{describe(outlook.longest)}</dd>
        }
        if tracing.rank_range(desk.plan, :team(id)) is some((best, worst)) {
          <dt>"Can finish"</dt><dd>"{words.ordinal(best)} to {words.ordinal(worst)}"</dd>
        }
        if outlook.can_get_stuck {
          <dt>"Careful"</dt><dd>"One of its paths stops at a loose end."</dd>
        }
      </dl>
    }
  </li>
}

fn follow(id: TeamId) {
  hand.let_go()
  focus.toggle(:team(id))
}

// The next team that's added may get the same id, and mustn't be followed or in hand.
fn remove(id: TeamId) {
  hand.let_go()
  focus.choose(:nothing)
  editing.change(:remove_team(id))
}

fn describe(route: Route) -> Text {
  places = route.steps[1..].map(step => words.source(desk.plan, step))
  if places.is_empty() { return "No games" }
  "{words.games(route.games, route.games)}: {places.join(" → ")}"
}

// A list that's half typed is saved too, until its teams are added.
live draft = storage.slot("new teams", Text(""))

view NewTeams() {
  live names =
    @draft.value.lines().map(line => Text(unicode.trim(line))).filter(name => not name.is_empty())

  <form on.submit={if editing.change(:add_teams(@names)) { @draft.set("") }}>
    <label>
      "New teams, one to a line"
      <textarea rows="2" value={@draft.value} on.input={@draft.set(value)}></textarea>
    </label>
    <button disabled={@names.is_empty()}>
      if @names.size > 1 { "Add {@names.size} teams" } else { "Add team" }
    </button>
  </form>
}
