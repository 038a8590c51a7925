// All that can be changed about one group or match. Its lists do what dragging does on the board.
import icons { Icon }
import ../board/hand
import ../commands
import ../desk
import ../double_clicks
import ../editing
import ../focus
import ../rules/drawing
import ../rules/loose_ends
import ../rules/plan { Source, StageId, Target }
import ../rules/stage { Round, Stage, max_group_size }
import ../words
import ./fields { Choice, NameField, Picker }
import ./games { Games }

const group_sizes: List<Int> = List.filled_by(max_group_size - 2, at => at + 3)

pub view Inspector(id: StageId) {
  stage = desk.plan.stages.get(id) else return

  <header class="inspector-top">
    <button class="ghost icon" aria-label="Back" data-tip="Back" on.click={focus.choose(:nothing)}>
      <Icon name={icons.arrow_left}/>
    </button>
    <NameField
      aria-label="Name"
      name={stage.name}
      on.rename={editing.change(:rename_stage(id, value))}
    />
    <button
      class="ghost icon"
      aria-label="Remove {stage.name}"
      data-tip="Remove"
      on.click={commands.run(:remove_stage)}
    >
      <Icon name={icons.trash_2}/>
    </button>
  </header>
  <div class="content">
    <Shape id={id} stage={stage}/>
    <Games id={id} stage={stage}/>
    <section class="wiring-list">
      <h3>"Who comes in"</h3>
      for seat in 0..stage.size {
        <label>
          <span>"Slot {seat + 1}"</span>
          <ComesFrom to={:seat(id, seat)} label="Slot {seat + 1} is for"/>
        </label>
      }
    </section>
    <section class="wiring-list">
      <h3>"Where they go"</h3>
      for index in 0..stage.size {
        place = words.place(stage, index)
        <label>
          <span>{place}</span><GoesTo from={:place(id, index)} label="{place} goes to"/>
        </label>
      }
    </section>
  </div>
}

view Shape(id: StageId, stage: Stage) {
  live column = drawing.stages_in(desk.plan, stage.round)

  fn move_to_bottom_of(round: Round) {
    cards_above = drawing.stages_in(desk.plan, round).size
    editing.change(:move_stage(id, round, cards_above))
  }

  <div class="field-grid">
    <label>
      "Round"
      <select value={stage.round} on.change={move_to_bottom_of(value)}>
        for round in 1..=desk.current.rounds { <option value="{round}">"Round {round}"</option> }
      </select>
    </label>
    <label>
      "Position"
      <select
        value={@column.find(id)}
        on.change={if value is some(row) { editing.change(:move_stage(id, stage.round, row)) }}
      >
        for row in 0..@column.size { <option value="{row}">"{row + 1} of {@column.size}"</option> }
      </select>
    </label>
    if not stage.is_match() {
      <label>"Size" <GroupSize id={id} size={stage.size}/></label>
      <label class="whole-row">
        // As in any field, Delete mustn't reach the shortcut that removes the card.
        <input
          type="checkbox"
          checked={stage.carries}
          on.click={double_clicks.count_as_one(event)}
          on.change={editing.change(:carry(id, checked))}
          on.keydown={if event.key == "Delete" { event.stop_propagation() }}
        />
        "Carry results over"
      </label>
    }
  </div>
}

// A smaller group loses wires, so this is a Picker too.
view GroupSize(id: StageId, size: Int) {
  <Picker
    label="Size"
    choices={group_sizes.map(it => Choice { label: "{it} teams" })}
    chosen={group_sizes.find(size)}
    on.pick={if value is some(at) { editing.change(:resize_stage(id, group_sizes[at])) }}
  />
}

view ComesFrom(to: Target, label: Str) {
  live sources = loose_ends.sources(desk.plan).filter(from => desk.plan.can_connect(from, to))
  live feeder = desk.feeders.get(to)
  live choices = @sources.map(from => {
    Choice {
      label: words.source(desk.plan, from),
      is_taken: desk.plan.wires.has(from) and @feeder != from,
    }
  })

  fn pick(at: Int?) {
    if at is some(index) {
      hand.connect(@sources[index], to)
    } else if @feeder is some(from) {
      editing.change(:cut(from))
    }
  }

  <Picker
    label={label}
    choices={@choices}
    chosen={@sources.find_where(from => @feeder == from)}
    nothing="Empty"
    on.pick={pick(value)}
  />
}

view GoesTo(from: Source, label: Str) {
  live targets = loose_ends.targets(desk.plan).filter(to => desk.plan.can_connect(from, to))
  live end = desk.plan.wires.get(from)
  live choices = @targets.map(to => {
    Choice { label: words.target(desk.plan, to), is_taken: desk.feeders.has(to) and @end != to }
  })

  fn pick(at: Int?) {
    if at is some(index) { hand.connect(from, @targets[index]) } else { editing.change(:cut(from)) }
  }

  <Picker
    label={label}
    choices={@choices}
    chosen={@targets.find_where(to => @end == to)}
    nothing="Nowhere"
    on.pick={pick(value)}
  />
}
