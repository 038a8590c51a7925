// The timetable as a list to search, print or take to a spreadsheet. It names slots and not the
// teams that trial results have put in them, since it's meant to be handed out.
import browser
import csv
import fields
import icons { Icon }
import extra/data_table
import widgets/dialog { Dialog }
import ./desk
import ./rules/timetable { Game }
import ./words

data Row { number: Int, time: Text, court: Int?, stage: Text, home: Text, away: Text }
Row is fields.Fields

// Games that have no time come last, in a good order to play them.
fn rows() -> List<Row> {
  games = timetable.games(desk.plan).sorted_by(game => {
    if game.booking(desk.plan) is some(it) { (false, it.start, it.court) } else { (true, 0, 1) }
  })

  List.filled_by(games.size, at => row(at + 1, games[at]))
}

fn row(number: Int, game: Game) -> Row {
  booking = game.booking(desk.plan)
  Row {
    number,
    time: if booking is some(it) { words.time(it.start) } else { "" },
    court: booking?.court,
    stage: desk.plan.stages[game.stage].name,
    home: words.slot(desk.plan, desk.feeders, game.stage, game.pairing.home),
    away: words.slot(desk.plan, desk.feeders, game.stage, game.pairing.away),
  }
}

pub view Programme(on.close) {
  live all_rows = rows()
  live columns = [
    data_table.column("number", "No.", searchable: false),
    data_table.column("time", "Time", sortable: false),
    data_table.column("court", "Court", searchable: false),
    data_table.column("stage", "Group or match"),
    data_table.column("home", "Home"),
    data_table.column("away", "Away"),
  ]
  live table = data_table.table(@all_rows, it => "{it.number}", @columns, is_paged: false)

  <Dialog class="programme" aria-label="Timetable" on.close={on.close()}>
    <h2>"{desk.current.name}: timetable"</h2>
    <div class="row tools">
      <data_table.Search table={@table} label="Search games"/>
      <button class="end" on.click={download(@table.matching_rows())}>
        <Icon name={icons.sheet}/>"CSV"
      </button>
      <button on.click={Window.print()}><Icon name={icons.printer}/>"Print"</button>
      <button class="primary" on.click={on.close()}>"Close"</button>
    </div>
    <data_table.Table
      table={@table}
      label="Games"
      class="tight"
      cards={false}
      empty="There are no games yet."
    />
  </Dialog>
}

fn download(shown: [Row]) {
  var out = csv.Writer.for_people(',')
  out.write_row(["No.", "Time", "Court", "Group or match", "Home", "Away"])
  for it in shown {
    court = if it.court is some(number) { "{number}" } else { "" }
    out.write_row(["{it.number}", it.time, court, it.stage, it.home, it.away])
  }

  // Without the byte-order mark, Excel garbles æ, ø and å.
  Files.download(File(["\u{feff}", out.take_text()], "{desk.current.name} timetable.csv"))
}
