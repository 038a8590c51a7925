// Starting over from a format, going back to a tournament that was replaced, and keeping one in a
// file. Opening any of them can be undone.
import browser
import icons { Icon }
import json
import uploads { FileButton }
import widgets/dialog { Dialog }
import widgets/toasts
import ./board/camera
import ./commands
import ./desk
import ./editing { Opening }
import ./history
import ./rules/example
import ./rules/formats { Format }
import ./rules/game_counts
import ./rules/tournament
import ./saving

const max_file_size = 1_000_000

pub fn save() {
  Files.download(File([json.encode(desk.current)], "{desk.current.name}.json"))
}

fn start_over(wanted: Opening) {
  if not editing.open(wanted) { return }
  commands.run(:dismiss)
  camera.show_all()
  toasts.show("Opened. Undo brings back what you had.")
}

pub view ShelfWarning() {
  if saving.is_shelf_unsaved {
    <p class="alert warning" role="alert">
      "This browser couldn't keep the list of replaced tournaments. Before you leave the page, open and download any that you want to keep."
    </p>
  }
}

pub view OpenDialog(on.close) {
  var problem: Text? = none
  var unread = saving.unread_text()

  fn choose(wanted: Opening) {
    start_over(wanted)
    on.close()
  }

  action read(file: File) {
    restart if running

    text = if Files.size(file) <= max_file_size { await Files.read_text(file) } else { none }
    if tournament.from_text(text else "") is some(found) {
      start_over(:whole(found))
      await on.close()
    } else {
      @problem = "{Files.name(file)} isn't a tournament that this page can open."
    }
  }

  <Dialog class="open-dialog" aria-label="New or open" on.close={on.close()}>
    <h2>"Start from a format"</h2>
    <p>"It keeps your settings, and takes as many of your teams as it needs."</p>
    <div class="formats">
      for format in Format.all {
        <button class="plain" aria-label={format.title} on.click={choose(:format(format))}>
          <b>{format.title}</b><small>{format.summary}</small>
        </button>
      }
    </div>
    if not saving.replaced.is_empty() {
      <h2>"Recently replaced"</h2>
      <ul class="replaced">
        for at, cup in saving.replaced key at {
          teams = cup.plan.teams.size.with_noun("team", "teams")
          games = game_counts.total_to_play(cup.plan).with_noun("game", "games")
          <li>
            <button class="plain" on.click={choose(:shelved(cup))}>
              <b>{cup.name}</b>" "<small>"{teams}, {games}"</small>
            </button>
          </li>
        }
      </ul>
    }
    <p class="muted">
      "What you open takes the place of {desk.current.name}, "
      if history.arrival == :from_format {
        "which won't be listed, since it's a format that you haven't changed"
      } else {
        "which is then listed here"
        if not saving.is_shelf_unsaved { ", even after a reload" }
      }
      ". The list has only the last five, so download any that you want to keep for good."
    </p>
    <ShelfWarning/>
    if @problem is some(message) { <p class="alert danger" role="alert">{message}</p> }
    <div class="row">
      <FileButton
        accept=".json,application/json"
        multiple={false}
        on.files={for file in value { read(file) }}
      >
        <Icon name={icons.folder_open}/>"Open a file"
      </FileButton>
      <button on.click={choose(:whole(example.limfjord_cup()))}>"Open the example"</button>
      if @unread is some(text) {
        <button on.click={Files.download(File([text], "Unread tournament.json"))}>
          "Download what couldn't be read"
        </button>
      }
      <button class="ghost end" on.click={on.close()}>"Cancel"</button>
    </div>
  </Dialog>
}
