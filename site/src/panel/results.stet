// Trial results, and the final table that they lead to.
import fields
import icons { Icon }
import extra/data_table
import ../desk
import ../double_clicks
import ../editing
import ../rules/plan { StageId }
import ../rules/stage { Stage }
import ../rules/standings
import ../rules/trial

pub view Results() {
  live stages = desk.plan.stages.values()
  live has_scores = @stages.any(stage => not stage.scores.is_empty())
  live is_played = desk.plan.stages.all((id, _) => trial.has_all_scores(desk.plan, id))

  <p>
    "Click a team in a match to let it win, or open a card to enter scores. Changes flow along the wires."
  </p>
  <div class="row">
    <button
      class="primary"
      disabled={@stages.is_empty()}
      on.click={if not double_clicks.is_repeat(event) { play(is_again: @is_played) }}
    >
      <Icon name={icons.dices}/>
      if @is_played and @has_scores {
        "Play it again"
      } else if @has_scores {
        "Play the rest"
      } else {
        "Play it out"
      }
    </button>
    <button disabled={not @has_scores} on.click={editing.change(:clear_scores)}>
      "Clear scores"
    </button>
  </div>
  <section>
    <h3>"Final table"</h3>
    <FinalTable/>
  </section>
}

fn play(is_again: Bool) { editing.change(:play_out(Random.below(1_000_000), is_again)) }

data Finish { place: Int, team: Text, games: Int?, goals: Text }
Finish is fields.Fields

view FinalTable() {
  live rows = List.filled_by(desk.plan.teams.size, finish)
  live columns = [
    data_table.column("place", "#", sortable: false),
    data_table.column("team", "Team", sortable: false),
    data_table.column("games", "Games", sortable: false),
    data_table.column("goals", "Goals", sortable: false, numeric: true),
  ]
  live table = data_table.table(@rows, row => "{row.place}", @columns, is_paged: false)

  <data_table.Table
    table={@table}
    label="Final table"
    class="tight final"
    cards={false}
    empty="There are no teams yet."
  />
}

fn finish(rank: Int) -> Finish {
  team = desk.trial.table.get(rank)
    else return Finish { place: rank + 1, team: "Not settled", games: none, goals: "" }
  lines = desk.trial.lines_of(desk.plan, team)
  goals = "{lines.sum(line => line.scored)}–{lines.sum(line => line.conceded)}"
  Finish {
    place: rank + 1,
    team: desk.plan.teams[team],
    games: lines.sum(line => line.played),
    goals,
  }
}

data Standing { team: Text, points: Int, goals: Text, seat: Int }
Standing is fields.Fields

// A group's table, as far as it has been played.
pub view GroupTable(id: StageId, stage: Stage) {
  live rows = standings.standings(stage).map(line => Standing {
    team: desk.slot_name(id, line.seat),
    points: line.points,
    goals: "{line.scored}–{line.conceded}",
    seat: line.seat,
  })

  live columns = [
    data_table.column("team", "Team", sortable: false),
    data_table.column("goals", "Goals", sortable: false, numeric: true),
    data_table.column("points", "Points", sortable: false),
  ]
  live table = data_table.table(@rows, row => "{row.seat}", @columns, is_paged: false)

  <data_table.Table table={@table} label="Table of {stage.name}" class="tight" cards={false}/>
}
