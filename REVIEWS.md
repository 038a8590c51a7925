# Reviews

## 2027-01-09, at b18391b

Two small bugs were found, and Undo or Redo mends each. No check, time or table gave a wrong answer.

### What was tried

All of it was on the built page in Chromium, with mouse and keyboard events. Touch, a full storage, a
killed browser and other browsers weren't tried.

- 297 random tournaments of 4 to 16 teams, with carrying, loose wires and many ties, against a model
  written apart from the code. Game counts, both lists of rematches, rest, clashes, filled-in times,
  final tables and 744 delays all agreed.
- 22 sessions of 200 random clicks, drags and keys, in two tabs. Nothing panicked, and the tabs agreed.
- Printing timetables of 45 to 320 games, and the CSV with quotes, commas, emoji and a formula in names.
- Files that are cut short, empty or too large, or lead one place to two ranks. All were refused.
- 64 teams through 12 rounds, with up to 5,103 games. No step took over about a second.

### Bugs

"Main round, timed" means choosing **Main round** on a first visit, and then **Fill in times**.

1. **Holding Delete to cut a wire also removes the card that's open.**
   - Input: Main round, timed. Click the title of Final, click "Winner" on Bronze match, and hold
     Delete until the key repeats.
   - Right answer: just that wire is cut. The help gives the key as "Cut the wire in hand, or remove
     the chosen card", and it was pressed once, with a wire in hand.
   - What it did: it cut the wire, and then removed Final with its four wires and its time, with no
     message. Games went from 45 to 44. It takes two Undos to get back.
2. **After opening the tournament that's already shown, the Undo that's offered takes back other work.**
   - Input: Main round, timed. Delay all courts from 12:30 by 45 minutes, so the last whistle is 18:40.
     Download it, and open that file, as one would to check a copy. The page says "Opened. Undo brings
     back what you had." Press Undo.
   - Right answer: 18:40, which is what she had, or else a message that doesn't offer Undo.
   - What it did: it took back the delay, and the last whistle was 17:55. Redo brings it back.

### For the owner to decide

Each of these was seen. README.md allows it or is silent, but it could hurt an organizer.

1. **Looking through the formats loses her work.** Edit a tournament, open each of the five formats,
   choose one of them, and reload. Her own tournament is gone from the list, which holds five untouched
   formats under its name. The sixth opening counts even if it changes nothing. The dialog says that
   five are kept, but not which one is about to go.
2. **A format drops teams and makes some up, and doesn't say which.** With 14 teams of her own, open
   **Knockout for every place** and then **Main round**. Six of hers are now Skagen, Hobro and so on.
3. **A double click on "Delay games" delays twice.** On Main round, timed, 45 minutes from 12:30 gives
   19:25 and not 18:40. The message shows twice, and one Undo takes back half.
4. **"Nothing to fix" ignores the hall.** It stays green with Final at 23:50 on court 9, in a hall of
   three courts that closes at 20:00.
5. **A swap in a carrying group erases times and scores.** On Main round, timed, drag slot 2 of Main 1
   onto slot 3, and back. The page says only "Swapped", but two games are left with no time. Checks
   does list them.
6. **Scores stay with the slots when teams are swapped.** Enter Skagen 20, Thisted 10, and swap Skagen
   with Skive. Skive now has the 20.
7. **Names that look alike pass as different.** Two spellings of "Århus" and a team whose name is one
   zero-width space were taken, with "Nothing to fix".
8. **A refused delay doesn't say that nothing moved.** Court 1, 12:30, 180 on Main round, timed, gives
   "Main 1 can't feed Semi-final 1 unless that starts later. Change or clear a time first."
9. **The timetable can't be searched for one group.** On Main round, "Group A" finds 33 games, with all
   of Groups C and D among them, where Group A has 6. The CSV takes the rows that are found.
10. **A damaged list of replaced tournaments shows as empty,** with no message and no download.
11. **While Times is open, messages cover "Cancel" in New or open,** at 1280 by 800. Escape still works.

## 2027-01-09, a second review, at 251501b

Two more small bugs were found. The first needs a full storage, and Undo mends the second. The code is
the same as in the review above, so its two bugs are still open.

### What was tried

All of it was on the built page in Chromium, where the review above hadn't looked. Touch was emulated.
A real phone, a screen reader and other browsers weren't tried.

- Touch, on phones and tablets from 320 pixels wide: taps, drags, pinches, long presses and scrolled
  lists. In 12 sessions of 70 random gestures, nothing panicked, no wire broke a rule, and no pinch or
  cancelled drag changed anything. Undo and Redo retraced all 156 changes, and a reload showed the same.
- A storage that's full, freed again or blocked, in one tab and in two. Closing or leaving the page with
  a name half typed kept the name.
- Killing the browser 1, 8 and 70 seconds after a change. Only the last kept it, as README.md allows.
- Delete and Backspace in dialogs, menus and lists, Ctrl+Z after its button has gone, and a drag that's
  broken by a key, the right button or the window's edge.
- Double clicks, and bad entries in scores, settings and times.
- Files with a byte-order mark, with Windows line ends or from before carrying, which all opened.
  Other encodings, and a file that holds its text twice, were refused.
- Printing the timetable in dark mode and in landscape, and printing the board.

### Bugs

"Main round, timed" means the same as above.

1. **A tab that couldn't save is never told of another tab's change, and Undo then loses its work.**
   - Input: choose **Main round**, and fill the site's local storage under some other key. Fill in times,
     and delay all courts from 12:30 by 45 minutes. The page says that it couldn't save, and the last
     whistle is 18:40. In a second tab, rename the tournament to "Cup", which fits. In the first tab,
     press Undo twice, and then Redo twice.
   - Right answer: 18:40 again, as happens with no second tab, or else word of the other tab's change.
     README.md says that unsaved "changes last until it's closed", and that a tab that has missed
     another's change "says so, and catches up".
   - What it did: the second Undo silently put "Cup" in its place, and turned off both Undo and Redo.
     The timed tournament isn't in **New or open** either.
   - If she makes room and goes on editing instead, the first tab still saves no edit and doesn't
     catch up. It says only "Your changes couldn't be saved on this device."
2. **A double click on "Play the rest" replaces the scores that she typed with random ones.**
   - Input: Main round, timed. In Group A, enter Skagen 31, Thisted 29. In **Trial**, double-click
     **Play the rest**.
   - Right answer: 31–29 stays, and the other games get scores. That's what the button offered.
   - What it did: the second click landed on "Play it again", and the game became 17–9, with no
     message. The final table is full either way, so nothing shows that it happened. One Undo brings
     31–29 back.

### For the owner to decide

Each of these was seen, and none is in the list above.

1. **Changing teams by removing and adding them cuts the wires to the ranking.** On Main round, remove
   Hobro and add Viborg, and "6th in Placement" leads nowhere. Remove all 14 and paste her own list, and
   all 14 ranks are empty. Checks lists them, but nothing says why. Renaming the teams avoids it.
2. **"Nothing to fix" allows an instant rematch after a match.** In **Knockout for every place**, with 3
   games wanted, drag the loser of Quarter 1 to slot 2 of Semi-final 1, and fill in times. The same two
   teams are sure to meet twice running, and **No early rematches** has its tick.
3. **"Nothing to fix" allows a loser above its winner.** On Main round, timed, drag the loser of Final
   to 1st overall.
4. **A wire stays in hand when she goes to Trial.** On Main round, timed and played out, click "Loser" on
   Semi-final 1, open **Trial**, and click the first team in Final, as that panel tells her to. It swaps
   two wires, so the loser goes to the final. The page says "Swapped", and is still green.
5. **In a full storage, opening a smaller format saves over her tournament.** The warning that the list
   couldn't be kept comes afterward. If she leaves then, her tournament is gone.
6. **The changeover isn't checked.** On Main round, timed, set 30 minutes a game. Games then follow each
   other on a court with none of the 5 minutes between them, and it's "Nothing to fix".
7. **Printing the board cuts off the final and the ranking.** That's from a window of 1440 by 900, on A4
   in landscape. The side panel is printed in their place.
8. **A timetable that's been searched prints as if it were whole.** With "Final" in the search, the sheet
   has 4 of the 45 games under the usual heading, and doesn't show the search.
9. **Delete in a round's menu removes the card that's open,** with no message. Click the title of Final,
   open the menu **Round 2**, and press Delete.
10. **On a phone, the verdict runs off the screen.** At 360 pixels wide, with a last whistle on Day 2,
    about half of it shows until the pane is scrolled sideways.
