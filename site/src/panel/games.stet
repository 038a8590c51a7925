// The games of one group or match, each with its time and its court.
import ../desk
import ../rules/plan { StageId }
import ../rules/settings { TimeOfDay }
import ../rules/stage { Booking, Stage, max_courts, max_days, minutes_a_day }
import ../rules/timetable { Game }
import ../words
import ./fields { TimeField }

pub view Games(id: StageId, stage: Stage) {
  <section>
    <h3>
      if stage.is_match() { "The game" } else { "Games" }
    </h3>
    <ul class="game-list">
      for pairing in stage.pairings() key pairing { <GameRow game={Game { stage: id, pairing }}/> }
    </ul>
  </section>
}

view GameRow(game: Game) {
  live home = words.slot(desk.plan, desk.feeders, game.stage, game.pairing.home)
  live away = words.slot(desk.plan, desk.feeders, game.stage, game.pairing.away)

  <li>
    <span class="versus">"{@home} – {@away}"</span>
    <When game={game} name="{@home} – {@away}"/>
  </li>
}

view When(game: Game, name: Str) {
  live booking = game.booking(desk.plan)
  live day = (@booking?.start else 0) / minutes_a_day
  live time: TimeOfDay? = @booking.map(it => it.start % minutes_a_day)

  fn book(wanted: Booking?) { desk.change(:book(game, wanted)) }

  fn set_time(wanted: TimeOfDay?) {
    clock = wanted else return book(none)
    start = @day * minutes_a_day + clock
    book(Booking {
      start,
      court: @booking?.court else timetable.free_court(desk.plan, desk.settings, start),
    })
  }

  <div class="when">
    <TimeField aria-label="Time of {name}" time={@time} on.set={set_time(value)}/>
    if @booking is some(now) {
      <select
        aria-label="Day of {name}"
        value={@day}
        on.change={book(Booking {
          ..now,
          start: value * minutes_a_day + now.start % minutes_a_day,
        })}
      >
        for index in 0..max_days { <option value="{index}">"Day {index + 1}"</option> }
      </select>
      <select
        aria-label="Court of {name}"
        value={now.court}
        on.change={book(Booking { ..now, court: value })}
      >
        for court in 1..=max_courts { <option value="{court}">"Court {court}"</option> }
      </select>
    }
  </div>
}
