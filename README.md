# Handball Tournament Wiring

This is a web page for designing a tournament. You draw groups and matches as cards, and wire each
finishing place, winner and loser to a slot in a later card or to the final ranking. The page finds
loose ends, the fewest and most games that each team could play, where group rivals could meet again,
and breaks that are too short. Trial results flow along the wires to a final table.

It has no server, and keeps your work in the browser. It's written in Stet, whose pages are
experimental, and it has only been tried in Chromium.

## An example

Run `stet run --watch`, which needs Node 22.15 or later, and open http://127.0.0.1:8080. A first visit
shows a 14-team cup with a few mistakes, and the verdict above the board is "5 to fix".

1. Drag **Loser** on Bronze match to the empty rank 4 under Ranking. The verdict is "3 to fix".
2. Drag **Winner** on Quarter 2 to the second slot of Semi-final 1, which swaps two wires and keeps
   group rivals apart. The verdict is "2 to fix", and **Checks** lists what's left:

       Winner of Quarter 2 could get 5 min of rest before Semi-final 1.
       Loser of 5–8 semi 2 could get 5 min of rest before 7th place.

3. Open **Times**, and press **Redo all times**. The verdict is "Nothing to fix", and the last whistle
   is at 16:55.
4. Open **Trial**, and press **Play it out**. All 14 ranks get a team.

## Using it

- **New or open** has other formats, an empty board and the tournaments that you've replaced.
- Add cards with the buttons above each round. Drag a card's title to move it, or click the title to
  open its editor, whose lists move it too.
- Make a wire by dragging, by clicking one end and then the other, or from the lists in the editor.
  Dropping on a taken slot swaps the two wires, if neither would run backward.
- **Checks** lists what's wrong. Click a finding to see it on the board.
- **Teams** gives each team's games, and lights up its paths.
- **Times** fills in a timetable, and shows the rest on each wire. **Timetable** prints or downloads
  it, and after a search it takes only the rows that were found.
- In **Trial**, click a team in a match to let it win.
- The Tab key goes through the board's controls, and pans each into view at the same zoom.

## The rules, and which are proved

A rule that's **proved** holds for every tournament. One that's **only tested** has been tried on
examples or on random tournaments. The proofs cover the changes to a tournament, the findings, the
verdict and the trial, as far as is said below.

The page around them is only tested. That includes what it draws and how that's worded, that a click,
a drag, a touch or a key makes the change that you meant, and that the checks never crash. It also
includes Undo, saving, files and two tabs at once, which random sessions try together with a storage
that fills up.

### Wires

Every group place, winner and loser leads to exactly one later slot or final rank. While you're
drawing, one may lead nowhere.

These are proved:
- Nothing ever leads to two places, no slot or rank gets two wires, and both ends of every wire exist.
  A saved or opened tournament is checked for this as it's read.
- The findings name every team, place, winner and loser that leads nowhere, and no others. **Every
  team has a path** passes exactly when no wire is missing.
- No match feeds an earlier one, and a wire, a move or a time that would break this is refused. A wire
  between cards goes to a later round. Where both ends have times, the games of the slot that it fills
  start later than all the games that decide it.
- Adding teams leaves all that was there wired as it was, and a team that was taken out stays out.

These are only tested:
- The right empty slots and ranks are listed, no team is wrongly said to risk a loose end, and no check
  gets a tick while a wire is missing.
- No wire changes when you edit names, times, scores, settings or the layout, or when you look through
  a list or leave it. In the lists of wires and of a group's size, only Enter or a click chooses.
- New teams take the empty slots of the first round in the order typed, and no other team is placed
  with them. Drawing or enlarging a first-round card fills it from all the teams that have no slot.
- Removing a team removes the last rank and its wire, so rename a team to replace it.

### Games and rematches

A group is a single round robin, and only groups make rivals. A rematch is early if a team plays on
after it, or if both teams come straight from their group. Other rematches are listed apart and aren't
faults, even in a last-round group or a card whose places aren't wired yet.

A path may take any place in a group, even in one with nothing to play. So a path that **Teams** shows
may name places that carried results would rule out together.

These are proved:
- A team's fewest and most games are exact: some path has each, and none has fewer or more. An empty
  slot counts as an opponent, and a path that stops at a loose end counts its games up to there.
- A team is reported exactly when it could reach the final ranking with too few games, even while other
  wires are loose. The number given is the fewest that it could finish with.
- Your settings change only when you change them, or open a file, the example or a replaced tournament.
  So a ready-made format is held to the number of games that you asked for.
- Every card where two teams from one group could play each other is listed, as early or as not.

It's only tested that no impossible rematch is listed, by trying every result on random formats of up
to 7 teams.

### Times and rest

Rest is checked along every wire, whichever team travels it. Any team in a group could take any place,
so its rest counts from the end of the group's last game. A game that starts after its feeder does, but
before that's over, is allowed and reported.

These are proved:
- Among the games that have times, every break that's too short is reported, on a wire or inside a
  group, and no other is. The minutes given are the least rest that a team could get there.
- Once any game has a time, the findings list just the games that still need one. Until then, missing
  times are no finding.
- If two games overlap on a court, a clash is reported.

These are only tested:
- The right clashes are listed when there are several, and a game never clashes with itself.
- Filled-in times pass all these checks, and keep to the hall's hours and courts. Times that you set by
  hand may be outside them.
- The hall must close by 24:00 on the day that it opens, and a filled-in game may end exactly at
  closing time. As that time, 0:00 and 24:00 both mean the end of the day, and show as 24:00.
- If the hours leave no room for one game, filling in times changes nothing, and the page says why.
- A last whistle at midnight belongs to the day that ends, as in "Day 5, 24:00".

### Carrying results over

In a main round (mellemrunde), teams that go on together keep their result and don't meet again. Tick
**Carry results over** in a group's editor, or start from the format **Main round**. It's off in new
groups and in all that was saved before it existed, and matches don't have it.

These are proved:
- With it on, the game between two slots is *carried* just when both are wired straight from places of
  one earlier group, and this follows the wires as they change. Every other game is played, even if the
  teams met longer ago, they come from one match, or a slot is empty.
- A carried game doesn't count among a team's games, and isn't in the list that the timetable is made
  from, which has all the others.
- It never makes a rematch early. So two teams that come straight into a carrying group don't count,
  and going on to a group with nothing to play isn't playing on. All the teams of a carrying group are
  rivals afterward.
- Making or cutting a wire, or switching carrying, takes the time, the court and the score from the
  games that end up carried, and leaves every other game's as they were.
- Once the earlier group is decided, a carried game has the goals that its two teams had against each
  other there, and until then it has no score. Its points count toward the group's places.
- A group with nothing to play is decided once its teams are known. Rest on the wires out of it counts
  from the last game of the nearest earlier group that has games to play.

These are only tested:
- A carried game isn't listed as a rematch, and it counts like any other game in its group's table.
- Any other edit also clears just the games that it makes carried, and one Undo brings back what was
  cleared. A game that stops being carried starts with no time, court or score.
- The tournament's count of games and the CSV leave carried games out, and the timetable and the final
  table have each game just once.

### Running late

When a court runs late, or for a lunch break, use **Running late** in **Times**. Choose a court or all
of them, a day, a time and from 1 to 180 whole minutes, and press **Delay games**.

These are proved:
- Every game on that court that starts on that day, at or after that time, starts exactly that much
  later. Every other game starts when it did or still has no time, and no court, score, wire, name or
  setting changes.
- The whole delay is refused if a game would start after Day 7, or no earlier than a game that it feeds.
  That one may be on another court or the next day, so delay it first, or delay all courts.

These are only tested:
- Nothing else gets a delay refused, except a time or minutes that are missing or invalid. The page
  says why it refuses, and the button is off while no game has a time.
- A moved game may run past closing time or into the next day. A short rest or a clash that comes of it
  is allowed and reported.
- The page says how many games moved, and one Undo takes them all back. If no game matches, it says so,
  and there's nothing to undo.
- The new times are saved, but the form's choices last only while **Times** is shown, and not through a
  reload.

### Trial results

A win gives 2 points and a draw 1. A score belongs to a game's slots and not its teams, so changing an
early result changes the final table at once, and swapping two teams leaves the scores where they are.

These are proved:
- A card is decided once it has all of its teams and scores, except that a match needs a winner. Each
  of its teams takes one place, and none is behind a team with fewer points.
- Each rank gets just the team that its wire brings, and no team is in the final table twice.
- Every team has a rank, and every rank a team, as soon as no wire is missing, every game has its score
  and no match is drawn.

These are only tested:
- Level teams are split by their games with each other (points, goal difference, goals), then by goal
  difference and goals in all games, and last by slot.
- The tables show the right games, goals and points, and **Play it out** scores every game that's
  played.

### The verdict

It's proved that with "Nothing to fix":
- Every team gets enough games and a final place, whatever the results.
- Group rivals can play each other again only where nobody plays on, and never straight from their
  group.
- Every game that's played has a time, every break on a wire or in a group is long enough, and no court
  has two games at once.
- No two cards have one name.

It doesn't mean that the games fit the hall's hours and courts, and it doesn't rule out a rematch of two
teams that met only in a match. It checks neither the changeover, nor that a winner ranks above its
loser.

It's also proved that the verdict is "Wiring is fine, rest not checked" just when nothing is found and
no game has a time. That verdict isn't green, but the promises about games and rematches hold.

### Names

Names are the same only if they're spelled alike, apart from the space around them. So "Hobro" and
"hobro" differ, as do two spellings of "Århus" that look alike, and a name of only zero-width characters
isn't blank. What counts as blank or as the same is only tested.

Cards may share a name, but that's a finding, which counts in the verdict and holds back no other
check's tick. It's proved that two cards are reported together just when they have the same name. That
each shared name is listed once, with the right count, is only tested.

### Limits and files

A group has at most 16 teams, and a tournament has at most 12 rounds, 12 courts and 7 days. The rules
below are checked on every change and whenever a tournament is read, so a file can't hold what an edit
would refuse. The check is proved to refuse every tournament that breaks one, and no other.
- There are at most 64 teams and 1,000 slots.
- No two teams have one name, and no name is blank.
- Times run forward along a whole path, even across cards that have none.
- No carried game has a time, a court or a score of its own.

These are only tested:
- A file that breaks one of these rules, or one on wires, isn't opened or mended. If what's saved in the
  browser breaks one, the page says so and shows the example, and **New or open** offers it as a
  download.
- A file of over 1 MB is refused without being read, and the tournament with the most games is smaller.

### Recently replaced

**New or open** lists the tournaments that you've replaced by opening something, newest first.

It's proved that the list has at most five and no two alike, and that one that's put on it comes first.
Another leaves only when it's taken off, or when it's the fifth and a sixth comes. So listing your
current work can push the fifth off a full list, even when you only open a format to look at it.

These are only tested:
- Any work that you replace is listed, and is there after a reload. A file and the example count as
  your work.
- A format that you've opened and not changed isn't listed, and pushes nothing off. Any edit makes it
  your work, even of a name, unless you undo that edit. Only the tab that opened it can tell, so after a
  reload or in another tab it counts as your work too.
- Choosing one opens it whole, takes it off the list, and lists the work that it replaces. Undoing that
  choice trades the two back.
- Opening a file, a format, the example or a listed tournament that's just what's shown says "That's
  already open." It changes nothing, not even the list or what Undo and Redo would do.

### Keeping your work

Your work isn't lost, except off the end of that list or in these two ways:
- A browser that's killed can lose the last minute of changes.
- In a full storage, opening something smaller can save over your tournament although the list can't be
  kept. The page warns you, so heed that before you leave.

These are only tested:
- A reload reads back what's shown.
- What's typed in a field is kept through a touch on the board, a turn of the screen or a reload, and so
  is a list of teams that haven't been added yet. Half a score isn't kept, and Escape drops what's being
  typed in a card's editor.
- If the browser can't save the tournament or the list, the page says so, and changes last until it's
  closed or reloaded. Once there's room, the next change saves both, and adds to what other tabs have
  listed.
- A tab that has missed another's change saves nothing over it. By your next edit, Undo, Redo or
  opening, it says so and catches up, and doesn't make that change. If it had work that it couldn't
  save, that goes first on the list.
- Another tab's change ends Undo and Redo, so what you had undone isn't kept.

### Held keys and double clicks

One press or double click never repeats a delay, or removes or rescores more than you asked for. This
is only tested, with a held Delete, a held Enter and double clicks.
- Delete cuts the wire in hand, or else removes the open card. One press does one of those, however
  long it's held.
- A double click counts as one on **Delay games**, the button that plays the trial, a slot, a rank and
  **Carry results over**. Quick clicks all count on Undo, Redo and the buttons that add.

## The code

`stet test` runs the tests, some of them in Chromium, and `stet prove` proves the claims. `stet release`
writes the site to site/dist.

The code has three words of its own. A *stage* is the page's card, a *seat* is a slot, and the *shelf*
is "Recently replaced". Everything below is in site/src.

- rules/ has the rules as plain functions, with their claims. Start from plan.stet, and go on to
  edits.stet for the changes and findings.stet for the checks. verdict.stet says what "Nothing to fix"
  means, and hall.stet has the days and courts. A file that ends in _claims.stet is only for proofs.
- desk.stet has what the views read, and editing.stet has every way that they change it. Under that,
  history.stet keeps the steps for Undo and Redo, and saving.stet deals with the browser's storage and
  with other tabs.
- board/ draws the diagram, panel/ is the side panel, and words.stet has what the page calls things.
- Tests are in the .tests files. Page tests share their steps in helpers.tests, and tests of the rules
  share their plans in rules/samples.tests.

A spec function or a slow model may look like a copy of the code that it checks, as in verdict.stet,
`delays.new_start` and `samples.carried_from`. Keep them apart, so that one slip can't change both.

The page uses Stet's look, icons, dialogs, menus, tabs, toasts, tooltips, shortcuts, file button, panes,
data tables, undo, gestures and zoom buttons. It leaves these parts out:
- extra/zoomable's frame is for a picture with edges, and takes every drag as a pan. Its guide points to
  extra/gestures for a canvas, so the board uses that.
- extra/sortable lays out and slides its own rows, but the wires need to know where every card is.
- widgets/combobox is for typed text, but the wiring lists show a wire. So they're the menus' Select,
  where typing also finds an option.
