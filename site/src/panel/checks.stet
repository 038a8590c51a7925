// The list of checks. Choosing a finding shows it on the board.
import icons { Icon }
import ../board/camera
import ../board/hand
import ../desk
import ../focus
import ../rules/findings { Finding }
import ../rules/timetable
import ../words
import ./finding_text

pub view Checks() {
  live stranded = desk.plan.teams.count((id, _) => desk.outlooks[:team(id)].can_get_stuck)
  live is_unfinished = not desk.report.paths.is_empty()

  <Check title="Every team has a path" findings={desk.report.paths}>
    if @stranded > 0 {
      "{@stranded} of {desk.plan.teams.size} teams could end up without a final place."
    } else if not @is_unfinished {
      "Every place, winner and loser leads to exactly one slot or final place."
    }
  </Check>
  <Check title="Enough games" findings={desk.report.games} is_waiting={@is_unfinished}>
    wanted = words.games(desk.settings.games_wanted, desk.settings.games_wanted)
    if not desk.report.games.is_empty() {
      "Everyone should get at least {wanted}."
    } else if @is_unfinished {
      "Everyone should get at least {wanted}. Finish the paths to be sure."
    } else {
      "Everyone gets at least {wanted}, whatever the results."
    }
  </Check>
  <Check title="No early rematches" findings={desk.report.rematches} is_waiting={@is_unfinished}>
    if not desk.report.rematches.is_empty() {
      "Drop a wire on a taken slot to swap the two."
    } else if @is_unfinished {
      "There are none so far. Finish the paths to be sure."
    } else {
      "Group rivals can't meet again before the games for final places."
    }
  </Check>
  <Check
    title="Rest and courts"
    findings={desk.report.times}
    is_waiting={@is_unfinished or not timetable.has_times(desk.plan)}
  >
    if not timetable.has_times(desk.plan) {
      "Add times to have the breaks checked."
    } else if not desk.report.times.is_empty() {
      "Every break should be at least {desk.settings.rest_minutes} min."
    } else if @is_unfinished {
      "Every break should be at least {desk.settings.rest_minutes} min. Finish the paths to be sure."
    } else {
      "Every break is at least {desk.settings.rest_minutes} min, whoever goes through."
    }
  </Check>
  if not desk.report.names.is_empty() {
    <Check title="Every card has its own name" findings={desk.report.names}>
      "The timetable can't tell cards of one name apart."
    </Check>
  }
  if not desk.late_rematches.is_empty() {
    <details class="late">
      <summary>"Rematches for final places ({desk.late_rematches.size})"</summary>
      <Findings findings={desk.late_rematches}/>
    </details>
  }
}

// A state's name is also its class, and what a screen reader says for its icon.
table CheckState | icon: icons.Drawing {
  failed         | icons.triangle_alert
  waiting        | icons.ellipsis
  passed         | icons.check
}

// A check is waiting if it has found nothing, but can't tell yet.
view Check(title: Str, findings: [Finding], is_waiting: Bool = false, children: view()) {
  live state: CheckState = if not findings.is_empty() {
    :failed
  } else if is_waiting {
    :waiting
  } else {
    :passed
  }

  <section class="check {@state.name}" aria-label={title}>
    <span class="mark" role="img" aria-label={@state.name}><Icon name={@state.icon}/></span>
    <h3>{title}</h3>
    <p>children()</p>
    <Findings findings={findings}/>
  </section>
}

view Findings(findings: [Finding]) {
  <ul class="findings">
    for at, finding in findings key at {
      <li>
        <button
          class="plain"
          aria-pressed={focus.subject == :finding(finding)}
          on.click={show_on_board(finding)}
        >
          {finding_text.sentence(desk.plan, finding)}
        </button>
      </li>
    }
  </ul>
}

// A loose end is also picked up, so that the next click can mend it.
fn show_on_board(finding: Finding) {
  hand.let_go()
  camera.show_all()
  focus.toggle(:finding(finding))
  match focus.subject {
    :finding(:dangling(stage, places)) => hand.pick_up(:place(stage, places[0]))
    :finding(:unseated(teams)) => hand.pick_up(:team(teams[0]))
    else => {}
  }
}
