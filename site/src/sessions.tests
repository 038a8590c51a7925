// Random sessions of opening, editing and undoing. Each edit gives the tournament a new name, so
// the list's words for a tournament are enough to tell it from all the others.
import json
import random { Rng }
import test_tabs { BrowserTab, css, open_tab, wait }
import ./helpers { figure, open, open_file, rename, replaced, replaced_at, toast }
import ./rules/formats { Format }
import ./rules/tournament { Tournament }

with test_tabs

type Deed = rename(Text) | format(Format) | example | file | listed(Int) | undo | redo | reload

// What she can see of her work.
data Sight { shown: Text, list: List<Text>, can_undo: Bool, can_redo: Bool }

fn shown(tab: BrowserTab) -> Text {
  (teams, games) = (figure(tab, "Teams"), figure(tab, "Games"))
  "{tab.value("Tournament's name")} {teams} teams, {games} games"
}

fn look(tab: BrowserTab) -> Sight {
  Sight {
    shown: shown(tab),
    list: replaced(tab),
    can_undo: tab.is_enabled("Undo"),
    can_redo: tab.is_enabled("Redo"),
  }
}

fn start_session() -> BrowserTab {
  tab = open_tab("/")
  tab.add_file("cup.json", "application/json", json.encode(Tournament("Filed", :knockout)).bytes)
  tab
}

fn draw_deed(edit rng: Rng, sight: Sight, number: Int) -> Deed {
  var deeds: List<Deed> = [
    :rename("Cup {number}"),
    :format(:knockout),
    :format(:main_round),
    :format(:two_groups),
    rng.choice([Deed.example, :file, :reload]) else panic("there are three"),
  ]
  if not sight.list.is_empty() {
    deeds += [:listed(1), :listed(1 + rng.below(sight.list.size))]
  }

  if sight.can_undo { deeds += [:undo, :undo] }
  if sight.can_redo { deeds += [:redo, :redo] }
  deeds[rng.below(deeds.size)]
}

// Returns what the page says to it.
fn perform(tab: BrowserTab, deed: Deed) -> ignorable Text {
  if toast(tab) != "" { wait(10s) }
  match deed {
    :rename(name) => rename(tab, name)
    :format(format) => open(tab, format.title)
    :example => open(tab, "Open the example")
    :file => open_file(tab, "cup.json")
    :listed(position) => open(tab, replaced_at(position))
    :undo => tab.click("Undo")
    :redo => tab.click("Redo")
    :reload => tab.reload()
  }

  toast(tab)
}

fn is_opening(deed: Deed) -> Bool { deed is :format(_) | :example | :file | :listed(_) }

test "an opening either changes nothing and says so, or offers an Undo that does as it says" {
  set_time_limit(180s)
  var rng = random.new(each(1, 2))
  tab = start_session()
  for number in 0..15 {
    deed = draw_deed(edit rng, look(tab), number)
    if not is_opening(deed) {
      perform(tab, deed)
      continue
    }

    // The second time, it's most often what's shown.
    for _ in 0..2 {
      before = look(tab)
      if deed is :listed(position) and position > before.list.size { break }
      said = perform(tab, deed)
      if shown(tab) == before.shown {
        expect said == "That's already open." and look(tab) == before
      } else {
        expect said == "Opened. Undo brings back what you had."
        perform(tab, :undo)
        expect shown(tab) == before.shown
        if rng.chance(0.7) { perform(tab, :redo) }
      }
    }
  }
}

test "only her work goes on the list or pushes any off, and the dialog says which it is" {
  set_time_limit(180s)
  var rng = random.new(each(3, 4, 5))
  tab = start_session()

  // Whether each tournament that Undo and Redo can reach is her work, and which of them is shown.
  var is_work: List<Bool> = [true], at = 0
  var before = look(tab)
  for number in 0..30 {
    was_work = copy is_work[at]
    deed = draw_deed(edit rng, before, number)
    perform(tab, deed)
    after = look(tab)
    match deed {
      :undo => at -= 1
      :redo => at += 1
      :reload => (is_work, at) = ([true], 0)
      else => if after.shown != before.shown {
        is_work = is_work[..at + 1] + [deed is not :format(_)]
        at += 1
        if was_work and is_opening(deed) { expect after.list.first() == before.shown }
      }
    }

    for cup in after.list {
      expect before.list.has(cup) or (was_work and cup == before.shown)
    }

    for place, cup in before.list {
      is_back_as_work = is_work[at] and cup == after.shown
      expect after.list.has(cup) or is_back_as_work or (was_work and place == 4)
    }

    tab.click("New or open")
    expect tab.has_text(css("dialog"), "which is then listed here") == is_work[at]
    tab.press("escape")
    before = after
  }
}

// Two tabs of one browser. `known` has the saved text that each last caught up with, and `work` has
// what she has made, and hasn't edited or undone since.
type Pair { tabs: List<BrowserTab>, known: List<Text?>, work: List<Text> = [] }

fn Pair.saved(self) -> Text? { @tabs[0].stored(:local, "tournament") }

fn Pair.act(edit self, actor: Int, deed: Deed) {
  (tab, other) = (copy @tabs[actor], copy @tabs[1 - actor])
  (before, other_before, saved_before) = (shown(tab), shown(other), @saved())
  is_behind = @known[actor] != saved_before
  expect perform(tab, deed).starts_with("This was changed in another tab.") == is_behind
  if is_behind {
    expect @saved() == saved_before
  } else if not is_opening(deed) {
    @work.retain(cup => cup != before)
    if deed is :rename(_) { @work.push(shown(tab)) }
  }

  @known[actor] = @saved()
  if shown(other) != other_before { @known[1 - actor] = @saved() }
  @expect_no_loss()
}

fn Pair.expect_no_loss(edit self) {
  lists = @tabs.map(tab => replaced(tab))
  found = @tabs.map(tab => shown(tab)) + lists[0] + lists[1]

  // A full list may have pushed some off.
  if lists.any(list => list.size == 5) { @work.retain(cup => found.has(cup)) }
  expect @work.filter(cup => not found.has(cup)) == []
}

test "two tabs that can't always save lose no work, and save all of it once there's room" {
  set_time_limit(180s)
  var rng = random.new(each(1, 2, 3, 4))
  var pair = Pair { tabs: [start_session(), start_session()], known: [none, none] }
  for number in 0..16 {
    actor = rng.below(2)
    tab = copy pair.tabs[actor]
    tab.set_storage_full(rng.chance(0.5))
    deed = draw_deed(edit rng, look(tab), number)

    // A reload drops what isn't saved, as the page has warned.
    pair.act(actor, if deed == :reload or rng.chance(0.3) { :rename("Cup {number}") } else { deed })
  }

  pair.tabs[0].set_storage_full(false)
  for number, actor in [0, 0, 1, 1, 0] { pair.act(actor, :rename("Last {number}")) }
  for tab in pair.tabs { tab.reload() }
  pair.expect_no_loss()
}
