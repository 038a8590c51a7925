# Handball Tournament Wiring

A web page for designing a tournament's format. You draw groups and matches, and wire each
finishing place, winner and loser to a later slot or to the final ranking. The page finds loose
ends, the fewest and most games that each team could play, where group rivals could meet again, and
breaks that are too short. Trial results flow along the wires to a final table.

It has no server, and keeps your work in the browser. It's written in Stet, whose pages are
experimental, and it has only been tried in Chromium.

    stet run --watch    # serves it at http://127.0.0.1:8080 (needs Node 22.15 or later)
    stet prove          # proves the claims
    stet test           # runs the tests, most of the page's in Chromium
    stet release        # writes the site to site/dist

## Using it

It opens on a 14-team cup with a few mistakes to fix. **New or open** has other formats, an empty
board, and the tournaments that you've replaced.

- **Draw** with the buttons above each round. Drag a card's title to move it, or click it to edit.
  The editor's lists move it too.
- **Wire** by dragging from a place to a slot, by clicking one and then the other, or from the lists
  in a card's editor. Dropping on a taken slot swaps the two wires, if neither would run backward.
  In those lists, and in that of a group's size, only Enter or a click chooses.
- **Delete** cuts the wire in hand, or else removes the open card. One press does one of those,
  however long it's held.
- **A double click** counts as one on **Delay games**, the button that plays the trial, a slot or a
  rank, and **Carry results over**. Quick clicks all count on Undo, Redo and the buttons that add.
- **Tab** goes through the board's controls, and pans each into view at the same zoom.
- **Checks** lists what's wrong. Click a finding to see it on the board.
- **Teams** gives each team's games, and lights up its paths. Removing a team removes the last rank
  and its wire, so renaming is the way to replace a team.
- **Times** fills in a timetable, delays games, and shows the rest on each wire. **Timetable** prints
  it. A timetable that's been searched prints and downloads only the rows found.
- **Trial** plays the tournament out. Click a team in a match to let it win.

## Carrying results over

In a main round (mellemrunde), teams that go on together keep their result and don't meet again.
Tick **Carry results over** in a group's editor, or start from the format **Main round**. It's off in
new groups and in all that was saved before it existed, and matches don't have it.

With it on, the game between two slots is *carried* just when both are wired straight from places of
one earlier group. Every other game is played, even if the teams met longer ago, come from one match,
or a slot is empty. This follows the wires as they change.

- **Games.** A carried game is in no count of games, nor in the timetable or its CSV.
- **Rematches.** It's no rematch, and never makes another one early. So two teams that come straight
  into a carrying group don't count, and going on to a group with nothing to play isn't playing on.
  All the teams of a carrying group are rivals afterwards.
- **Times.** It has no time, court or score of its own. The change that makes a game carried removes
  them, and one Undo brings them back. A game that stops being carried starts with none.
- **A group with nothing to play** is decided once its teams are known. Rest on the wires out of it
  counts from the last game of the nearest earlier group that has games to play.
- **Trial.** A carried game has the result that its two teams had in the earlier group, and shows it
  as soon as that group is decided. It counts like any game in the group's table, and isn't counted
  again in the final table.

## Running late

When a court runs late, or for a lunch break, use **Running late** in **Times**. Choose a court or all
of them, a day, a time and from 1 to 180 whole minutes, and press **Delay games**. The button is off
while no game has a time.

- Every game on that court that starts on that day, at or after that time, starts just that many
  minutes later. Other games stay, and no court, score, wire or setting changes.
- The page says how many moved, and one Undo takes them all back. If no game matches, it says so, and
  there's nothing to undo.
- A moved game may run past closing time, or into the next day. A short rest or a clash on a court
  that comes of it is allowed, and reported.
- Nothing moves, and the page says why, if the time or the minutes are missing or invalid, or if a
  game would start after Day 7.
- The same goes if a moved game would start no earlier than a game that it feeds, on another court or
  the next day, since no match feeds an earlier one. Delay that later game first, or all courts.
- The new times are saved. The form's choices last only while **Times** is shown.

## The rules that it keeps

The proofs are about the rules behind the page, and "The limits of the proofs" below says where they
stop.

**Every group place, winner and loser leads to exactly one later slot or final ranking.** While
you're drawing, one may lead nowhere, and the page then reports it.
- Proved: nothing ever leads to two places, no slot or rank gets two wires, and both ends of every
  wire exist. A saved or opened tournament is checked for this as it's read.
- Proved: the report names every team and outcome that leads nowhere, and no others. **Every team has
  a path** passes exactly when no wire is missing.
- Only tested: which empty slots and ranks are listed, that no team is wrongly said to risk a loose
  end, and that no check gets a tick while a wire is missing.

**No wire changes unless you choose to change something.**
- Proved: adding teams leaves all that was there wired as it was, and a team that was taken out stays
  out.
- Only tested: which slots the new teams get, that edits of names, times, scores, settings and
  layout change no wire, and that looking through a list, or leaving it, changes none.

**No match feeds an earlier one.** A wire, a move or a time that would break this is refused.
- Proved: a wire between cards goes to a later round, so no team is sent back. Where both ends have
  times, the games of the slot that it fills start later than all the games that decide it.
- The same goes for times along a whole path, across cards that have none. That's checked on every
  change, and the check is proved to refuse just the tournaments that break it.

**Rest is checked along every wire, whichever team travels it.** Any team in a group could take any
place, so its rest is counted from the end of the group's last game. If the group has nothing to
play, it's counted from the nearest earlier group that has games.
- Proved: among the games that have times, every break that's too short is reported, on a wire or
  inside a group, and no other is. The minutes given are the least rest that a team could get there.
- Proved: once any game has a time, the report lists just the games that still need one. If two
  games overlap on a court, it reports a clash.
- Only tested: which clashes are listed when there are several, that a game never clashes with
  itself, and that filled-in times pass all these checks and keep to the hall's hours.

**A carried game is never scheduled or counted again, and has the result that its teams had.**
- Proved: a game is carried just when "Carrying results over" says so. The timetable is made from a
  list that has all the other games, and no carried one.
- No carried game has a time, court or score of its own. That's checked on every change and whenever
  a tournament is read, and the check is proved to be exact.
- Proved: making or cutting a wire, or switching carrying, clears the games that end up carried, and
  leaves every other game's time, court and score as they were.
- Proved: once the earlier group is decided, a carried game has the goals that those two teams had
  against each other there, and until then it has no score.
- Only tested: what other edits leave alone, the tournament's count of games, the CSV, that the
  timetable and the final table have each game just once, and that "Play it out" scores every game
  that's played.

**A delay moves just the chosen games, all by the same minutes, and is never half made.**
- Proved: after a delay, each chosen game starts exactly that much later, and every other game starts
  when it did or still has no time. No court, score, wire, name or setting changes.
- Proved: the whole delay is refused if a game would start after Day 7, or no earlier than a game
  that it feeds.
- Only tested: reading the form, the number of games that the page reports, that nothing else gets a
  delay refused, and that one Undo takes it all back.

**"Nothing to fix" can be trusted.** It's proved that with that verdict:
- Every team gets enough games and a final place, whatever the results.
- Group rivals can play each other again only where nobody plays on, and never straight from their
  group.
- Every game that's played has a time, every break on a wire or in a group is long enough, and no
  court has two games at once.
- No two cards have one name.

It doesn't mean that the games fit the hall. One may be outside the hall's hours, or on a court that
the hall doesn't have. Nor does it rule out a rematch of two teams that met only in a match. It
checks neither the changeover, nor that a winner ranks above its loser.

It's also proved that "Wiring is fine, rest not checked" is the verdict just when nothing is found
and no game has a time. The promises about games and rematches hold then too. Two cards are proved to
be reported together just when they have the same name. That each shared name is listed once, with
the right count, is only tested.

**Games and rematches.**
- Proved: a team's fewest and most games are exact. Some path has each, and no path has fewer or
  more. A carried game doesn't count, an empty slot counts as an opponent, and a path that stops at a
  loose end counts its games up to there.
- Proved: a team is reported exactly when it could reach the final ranking with too few games, even
  while other wires are loose, and the number given is the fewest that it could finish with.
- Proved: your settings, such as the games that everyone should get, change only when you change them
  or open a file, the example or a replaced tournament. So a ready-made format is held to your number.
- Proved: every card where two teams from one group could play each other is listed, among the early
  rematches if it's early and among the others if it isn't.
- Only tested: that no impossible rematch is listed. The test compares both lists with trying every
  result, on random formats of up to 7 teams.

**Trial results flow to the final table.**
- Proved: a card is decided once it has all of its teams and scores, unless it's a drawn match. Each
  of its teams takes one place, and none is behind a team with fewer points, carried ones included.
  Each rank gets just the team that its wire brings, and no team is in the table twice.
- Proved: every team has a rank, and every rank a team, as soon as no wire is missing, every game
  has its score and no match is drawn.
- Only tested: how teams that are level on points are split, and the games, goals and points that
  the tables show.

**A file can't hold what an edit would refuse.** A tournament has at most 1,000 slots and 64 teams.
No two teams have one name, and no name is blank. Space around a name doesn't count.
- These rules are checked on every change, and whenever a tournament is opened. The same check
  covers times along a path and carried games. It's proved to refuse every tournament that breaks
  one of its rules, and no other.
- A file of over 1 MB is refused without being read. It's tested that the tournament with the most
  games is smaller than that.
- Only tested: what counts as blank or as the same name, and that a reload reads back what's shown.

**Work isn't lost,** except by a browser that's killed, or from the list of replaced tournaments,
which keeps only five. Only the first of these points is proved, and the rest are tested.
- That list has at most five, and no two alike. One that's put on it comes first. Another leaves it
  only when it's taken off to be opened, or when it's the fifth and a sixth comes.
- Any work that you replace by opening something is put on that list, and is there after a reload.
  The oldest is last. A file and the example count as your work.
- A format that you've opened and not changed isn't put on the list, and pushes nothing off it. Any
  edit makes it your work, even of a name, unless you undo that edit. Only the tab that opened it can
  tell, so after a reload, or in another tab, an untouched format counts as your work too.
- What's typed in a field is kept through a touch on the board, a turn of the screen or a reload,
  and so is a list of teams that haven't been added yet. Half a score isn't kept, a reload empties
  **Running late**, and Escape drops what's being typed in a card's editor.
- A tab that has missed another's change saves nothing over it. By your next edit, Undo, Redo or
  opening, it says so and catches up, and doesn't make that change. If it had work that it couldn't
  save, that goes first on the list. Another tab's change ends Undo and Redo, so what you had undone
  isn't kept.
- If the browser can't save the tournament or the list, the page says so, and changes last until it's
  closed or reloaded. Once there's room, the next change saves both, and adds to what other tabs have
  listed. In a full storage, opening something smaller can save over your tournament although the
  list can't be kept, so heed that warning before you leave.

**One press or double click never repeats a delay, or removes or rescores more than you asked for.**
This is only tested, with a held Delete, a held Enter, and double clicks on the controls that can take
work away.

**The limits of the proofs.** They cover the changes to a tournament, the report, the verdict and the
trial, as far as is said above. These are only tested:
- What's drawn and how it's worded. Page tests read back the verdict, findings, figures, tables and
  wires.
- That a click, a drag, a touch or a key makes the change that you meant.
- Undo, saving, files, two tabs at once, and which tournaments count as your work. Random sessions
  try these together, with a storage that fills up.
- That the checks never crash.

The claims are in site/src/rules, and verdict.stet has what "Nothing to fix" means.

## What was decided where the brief is silent

- When nothing is found and no game has a time, the verdict is "Wiring is fine, rest not checked",
  and isn't green. Missing times are no finding while there are none at all.
- **New or open** lists the last five tournaments that were replaced by opening something, newest
  first, and identical ones once. The list outlasts a reload. Choosing one opens it whole, takes it
  off the list, and puts the one that it replaces on, unless that's an untouched format. Undoing that
  choice trades the two back. If the browser can't keep the list, the page says so.
- Opening a file, a format, the example or a listed tournament that's just what's shown says "That's
  already open." It changes nothing, not even the list or what Undo and Redo would do.
- A browser that's killed can lose the last minute of changes.
- Cards may share a name, but each shared name is a finding. It counts in the verdict, and holds
  back no other check's tick. Two teams can't share one.
- Names are the same only if they're spelled alike, apart from the space around them. So "Hobro" and
  "hobro" differ, as do two spellings of "Århus" that look alike, and a name of only zero-width
  characters isn't blank.
- New teams take the empty slots of the first round, in the order typed, and no other team is placed
  with them. Drawing or enlarging a first-round card fills it from all the teams that have no slot.
- As the hall's closing time, 0:00 and 24:00 both mean the end of the day, and show as 24:00. A
  filled-in game may end exactly then. Where the hours leave no room for one game, filling in times
  changes nothing, and says why.
- A rematch is early if a team plays on after it, or if both come straight from their group. Other
  rematches are listed apart, and aren't faults, even in a last-round group or a card whose places
  aren't wired yet. Only groups make rivals.
- A path may take any place in a group, even in one with nothing to play. So the path that **Teams**
  gives as an example may name places that the carried results would rule out together.
- A last whistle at midnight belongs to the day that ends, as in "Day 5, 24:00".
- A group is a single round robin. A win gives 2 points and a draw 1. Level teams are split by their
  games with each other (points, goal difference, goals), then by goal difference and goals in all
  games, and last by slot. A match needs a winner.
- A score belongs to a game's slots and not its teams, so changing an early result changes the final
  table at once, and swapping two teams leaves the scores where they are.
- A game that starts after its feeder does, but before that's over, is allowed and reported.
- The hall's hours and courts only guide filled-in times, and times set by hand may be outside them.
- The limits are 64 teams, 16 in a group, 1,000 slots in all, 12 rounds, 12 courts and 7 days.
  The hall must close by 24:00 on the day that it opens.
- A file that breaks a rule isn't opened, and isn't mended. If what's saved in the browser breaks
  one, the page says so and shows the example, and **New or open** offers it as a download.

## The code

In site/src, rules/ has the rules as plain functions, starting from plan.stet. A file that ends in
_claims.stet is only for proofs. desk.stet holds the saved tournament and the shelf of replaced ones,
board/ draws the diagram, and panel/ is the side panel.

It uses Stet's look, icons, dialogs, menus, tabs, toasts, tooltips, shortcuts, file button, panes,
data tables, undo, gestures and zoom buttons. These parts were left:
- extra/zoomable's frame, which is for a picture with edges and takes every drag as a pan. Its guide
  points to extra/gestures for a canvas, and the board uses that.
- extra/sortable, for moving cards. It lays out and slides its own rows, and the wires need to know
  where every card is.
- widgets/combobox, for the wiring lists. They show a wire and not typed text, so they're the menus'
  Select, where typing also finds an option.
