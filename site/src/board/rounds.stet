// The heading over each round, with its buttons for adding to it.
import icons { Icon }
import widgets/menus { Menu, MenuItem }
import ../desk
import ../editing
import ../rules/stage { Round, max_rounds }
import ./layout { column_x }

pub view RoundHeading(round: Round) {
  live is_full = desk.current.rounds == max_rounds
  live is_empty = desk.plan.stages.all((_, stage) => stage.round != round)

  <Heading round={round}>
    <Menu class="ghost round">
      view label() { "Round {round}" <Icon name={icons.chevron_down}/> }
      <MenuItem disabled={@is_full} on.click={editing.change(:add_round(round - 1))}>
        "Add a round before"
      </MenuItem>
      <MenuItem disabled={@is_full} on.click={editing.change(:add_round(round))}>
        "Add a round after"
      </MenuItem>
      <MenuItem
        disabled={not @is_empty or desk.current.rounds == 1}
        on.click={editing.change(:remove_round(round))}
      >
        "Remove this empty round"
      </MenuItem>
    </Menu>
    <button
      class="add"
      aria-label="Add a group to round {round}"
      on.click={editing.change(:add_group(round))}
    >
      "+ Group"
    </button>
    <button
      class="add"
      aria-label="Add a match to round {round}"
      on.click={editing.change(:add_match(round))}
    >
      "+ Match"
    </button>
  </Heading>
  if @is_empty {
    <p class="vacant" style.left="{column_x(round)}px">
      if round == 1 {
        "Add a group, and teams will fill it."
      } else {
        "Add a match or a group, and drag wires to it."
      }
    </p>
  }
}

pub view RankingHeading() {
  live last = desk.current.rounds

  <Heading round={@last + 1}>
    <h2>"Ranking"</h2>
    <button
      class="add"
      aria-label="Add a last round"
      disabled={@last == max_rounds}
      on.click={editing.change(:add_round(@last))}
    >
      "+ Round"
    </button>
  </Heading>
}

// A press that reached the board would start to pan it, and the button would lose its click.
view Heading(round: Int, children: view()) {
  <div
    class="heading"
    role="presentation"
    style.left="{column_x(round)}px"
    on.pointerdown={event.stop_propagation()}
  >
    children()
  </div>
}
