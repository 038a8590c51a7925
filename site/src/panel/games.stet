// The games of one group or match, each with its time, its court and its trial score.
import ../desk
import ../editing
import ../rules/carrying { Carryover }
import ../rules/hall { Day, TimeOfDay }
import ../rules/idle_groups
import ../rules/plan { StageId }
import ../rules/scheduling
import ../rules/stage { Booking, Goals, Score, Stage }
import ../rules/standings
import ../rules/timetable { Game }
import ./fields { CourtOptions, DayOptions, TimeField }
import ./results { GroupTable }

pub view Games(id: StageId, stage: Stage) {
  live can_play = desk.has_all_teams(id)

  sheet = desk.trial.sheets.get(id) else return
  carried = Carryover(desk.plan, id)

  <section>
    <h3>
      if stage.is_match() { "The game" } else { "Games" }
    </h3>
    if idle_groups.has_nothing_to_play(desk.plan, id) {
      <p>"Every game here is carried, so there's nothing to play."</p>
    } else if not @can_play {
      <p>"Trial scores can be entered once the teams here are known."</p>
    }
    <ul class="game-list">
      for pairing in stage.pairings() key pairing {
        game = Game { stage: id, pairing }
        if carried.origin(pairing.home, pairing.away) is some(origin) {
          <CarriedRow
            game={game}
            group={desk.plan.stages[origin.group].name}
            score={sheet.scores.get(pairing)}
          />
        } else {
          <GameRow game={game} can_play={@can_play}/>
        }
      }
    </ul>
    if @can_play and standings.is_drawn_match(stage) {
      <p class="danger">"A match needs a winner. Add the goals from the shoot-out."</p>
    }
  </section>
  if @can_play and not stage.is_match() and not sheet.scores.is_empty() {
    <section><h3>"Trial table"</h3><GroupTable id={id} stage={sheet}/></section>
  }
}

view CarriedRow(game: Game, group: Str, score: Score?) {
  live home = desk.slot_name(game.stage, game.pairing.home)
  live away = desk.slot_name(game.stage, game.pairing.away)

  <li class="carried-game">
    if score is some(goals) {
      <div class="scoreline">
        <span>{@home}</span><b>"{goals.home}–{goals.away}"</b><span>{@away}</span>
      </div>
    } else {
      <span>"{@home} – {@away}"</span>
    }
    <small>"Carried from {group}"</small>
  </li>
}

view GameRow(game: Game, can_play: Bool) {
  live home = desk.slot_name(game.stage, game.pairing.home)
  live away = desk.slot_name(game.stage, game.pairing.away)

  <li>
    if can_play {
      <Scoreline game={game} home={@home} away={@away}/>
    } else {
      <span>"{@home} – {@away}"</span>
    }
    <When game={game} name="{@home} – {@away}"/>
  </li>
}

// A score is only saved once it has both sides. Until then, the one side is kept here.
view Scoreline(game: Game, home: Str, away: Str) {
  var half: (Goals?, Goals?) = (none, none)

  live saved = desk.plan.stages.get(game.stage)?.scores.get(game.pairing)
  live shown: (Goals?, Goals?) = if @saved is some(score) {
    (score.home, score.away)
  } else {
    @half
  }

  fn enter(goals: (Goals?, Goals?)) {
    whole = if goals is (some(scored), some(conceded)) {
      some(Score { home: scored, away: conceded })
    } else {
      none
    }

    @half = if whole is none { goals } else { (none, none) }
    editing.change(:score(game, whole))
  }

  <div class="scoreline">
    <span>{home}</span>
    <input
      inputmode="numeric"
      aria-label="Goals for {home} against {away}"
      value={@shown.0}
      on.change={enter((value, @shown.1))}
    />
    <input
      inputmode="numeric"
      aria-label="Goals for {away} against {home}"
      value={@shown.1}
      on.change={enter((@shown.0, value))}
    />
    <span>{away}</span>
  </div>
}

// The day can be chosen before there's a time. Otherwise a game that follows one on the second day
// could never be given a time, since any time on the first would run backward.
view When(game: Game, name: Str) {
  var chosen_day: Day = 0

  live booking = game.booking(desk.plan)
  live day: Day = if @booking is some(now) { hall.day_of(now.start) } else { @chosen_day }
  live time: TimeOfDay? = @booking.map(it => hall.time_of_day(it.start))

  fn book(wanted: Booking?) { editing.change(:book(game, wanted)) }

  fn set_start(new_day: Day, new_time: TimeOfDay?) {
    @chosen_day = new_day
    start = hall.minute_at(new_day, new_time else return book(none))
    book(Booking {
      start,
      court: @booking?.court else scheduling.free_court(desk.plan, desk.settings, start),
    })
  }

  <div class="when">
    <TimeField aria-label="Time of {name}" time={@time} on.set={set_start(@day, value)}/>
    <select aria-label="Day of {name}" value={@day} on.change={set_start(value, @time)}>
      <DayOptions/>
    </select>
    if @booking is some(now) {
      <select
        aria-label="Court of {name}"
        value={now.court}
        on.change={book(Booking { ..now, court: value })}
      >
        <CourtOptions/>
      </select>
    }
  </div>
}
