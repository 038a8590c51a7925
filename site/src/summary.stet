// The tournament in a few figures, above the board.
import ./desk
import ./files { ShelfWarning }
import ./rules/game_counts
import ./rules/rest
import ./saving
import ./words

live outlooks = desk.plan.teams.keys().map(id => desk.outlooks[:team(id)])
live fewest = @outlooks.map(outlook => outlook.shortest.games).min() else 0
live most = @outlooks.map(outlook => outlook.longest.games).max() else 0
live last_start = desk.plan.stages.values().filter_map(stage => rest.last_start(stage)).max()
live verdict = desk.report.verdict_on(desk.plan)

pub view Summary() {
  <dl class="summary">
    <div><dt>"Teams"</dt><dd>"{desk.plan.teams.size}"</dd></div>
    <div><dt>"Games"</dt><dd>"{game_counts.total_to_play(desk.plan)}"</dd></div>
    <div><dt>"Games a team"</dt><dd>{words.range(@fewest, @most)}</dd></div>
    if @last_start is some(start) {
      <div>
        <dt>"Last whistle"</dt><dd>{words.end_time(start + desk.settings.game_minutes)}</dd>
      </div>
    }
    <div
      class="verdict"
      class.ready={@verdict == :ready}
      class.unchecked={@verdict == :rest_unchecked}
      role="status"
    >
      <dt class="sr-only">"Checks"</dt>
      <dd>
        match @verdict {
          :to_fix(count) => "{count} to fix"
          :rest_unchecked => "Wiring is fine, rest not checked"
          :ready => "Nothing to fix"
        }
      </dd>
    </div>
  </dl>
  if saving.is_unreadable {
    <p class="alert warning" role="alert">
      "What was saved in this browser couldn't be read, so this is the example. "
      "You can download it from New or open."
    </p>
  }
  <ShelfWarning/>
}
