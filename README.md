# Handball Tournament Wiring

A web page for designing a tournament's format. You draw groups and matches, and wire each
finishing place, winner and loser to a later slot or to the final ranking. The page finds loose
ends, the fewest and most games that each team could play, where group rivals could meet again, and
breaks that are too short. Trial results flow along the wires to a final table.

It has no server, and keeps your work in the browser. It's written in Stet, whose pages are
experimental, and it has only been tried in Chromium.

    stet run --watch    # serves it at http://127.0.0.1:8080 (needs Node 22.15 or later)
    stet prove          # proves the claims
    stet test           # runs the tests, most of the page's in Chromium
    stet release        # writes the site to site/dist

## Using it

It opens on a 14-team cup with a few mistakes to fix. **New or open** has other formats, and an
empty board.

- **Draw** with the buttons above each round. Drag a card's title to move it, or click it to edit.
- **Wire** by dragging from a place to a slot, by clicking one and then the other, or from the lists
  in a card's editor. Dropping on a taken slot swaps the two wires, if neither would run backward.
- **Checks** lists what's wrong. Click a finding to see it on the board.
- **Teams** gives each team's games, and lights up its paths.
- **Times** fills in a timetable and shows the rest on each wire. **Timetable** prints it.
- **Trial** plays the tournament out. Click a team in a match to let it win.

## The rules that it keeps

**Every group place, winner and loser leads to exactly one later slot or final ranking.** While
you're drawing, one may lead nowhere, and the page then reports it.
- Proved: nothing ever leads to two places, no slot or rank gets two wires, and both ends of every
  wire exist. That includes a saved or opened tournament, which isn't read otherwise.
- Proved: the path check finds nothing only if every team and outcome has its wire. Every path then
  ends in the final ranking.

**No match feeds an earlier one.** A wire, a move or a time that would break this is refused.
- Proved: a wire between cards goes to a later round, so no team is sent back. Where both ends have
  times, the games of the slot that it fills start later than all the games that decide it.
- Times also can't run backward across a card that has none. That's checked on every change, by code
  that's only tested.

**Rest is checked along every wire, whichever team travels it.** Any team in a group could take any
place, so its rest is counted from the end of the group's last game.
- Proved: a wire is picked out as short exactly when some timed game before it and some timed game
  of its slot are too close together.
- Only tested: the minutes that are shown, the warning about games that have no time, breaks inside
  a group, court clashes, and that filled-in times pass all these checks.

Also proved:
- A team's fewest and most games are exact. Some path has each, and no path has fewer or more.
- The search for rematches misses no card where two teams from one group could meet. That it reports
  no impossible ones is only tested, against trying every result, and so is which ones are early.
- No team is in the final table twice. That each gets the right place is only tested.

The claims are in site/src/rules. They're about calls that return, and none is about what's drawn.
Page tests read back the findings, figures, tables and wires, and try dragging, touch, undo, files
and two tabs at once.

## What was decided where the brief is silent

- A rematch is early if a team plays on after it, or if both come straight from their group. Other
  rematches are listed apart, and aren't faults. Only groups make rivals.
- A group is a single round robin, and results aren't carried into a later group. A win gives 2
  points and a draw 1. Level teams are split by their games with each other (points, goal difference,
  goals), then by goal difference and goals in all games, and last by slot. A match needs a winner.
- A score belongs to a game's slots and not its teams, so changing an early result changes the final
  table at once.
- A game that starts after its feeder does, but before that's over, is allowed and reported.
- The hall's hours and courts only guide filled-in times, and times set by hand may be outside them.
- The limits are 64 teams, 16 in a group, 12 rounds, 12 courts and 7 days.

## The code

In site/src, rules/ has the rules as plain functions, starting from plan.stet. desk.stet holds the
saved tournament, board/ draws the diagram, and panel/ is the side panel.

It uses Stet's look, icons, dialogs, menus, tabs, toasts, tooltips, shortcuts, file button, panes,
data tables, undo, gestures and zoom buttons. These parts were left:
- extra/zoomable's frame, which is for a picture with edges and takes every drag as a pan. Its guide
  points to extra/gestures for a canvas, and the board uses that.
- extra/sortable, for moving cards. It lays out and slides its own rows, and the wires need to know
  where every card is.
