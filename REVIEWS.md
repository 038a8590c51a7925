# Reviews

## 2027-01-09, at b18391b

Two small bugs were found, and Undo or Redo mends each. No check, time or table gave a wrong answer.

### What was tried

All of it was on the built page in Chromium, with mouse and keyboard events. Touch, a full storage, a
killed browser and other browsers weren't tried.

- 297 random tournaments of 4 to 16 teams, with carrying, loose wires and many ties, against a model
  written apart from the code. Game counts, both lists of rematches, rest, clashes, filled-in times,
  final tables and 744 delays all agreed.
- 22 sessions of 200 random clicks, drags and keys, in two tabs. Nothing panicked, and the tabs agreed.
- Printing timetables of 45 to 320 games, and the CSV with quotes, commas, emoji and a formula in names.
- Files that are cut short, empty or too large, or lead one place to two ranks. All were refused.
- 64 teams through 12 rounds, with up to 5,103 games. No step took over about a second.

### Bugs

"Main round, timed" means choosing **Main round** on a first visit, and then **Fill in times**.

1. **Holding Delete to cut a wire also removes the card that's open.**
   - Input: Main round, timed. Click the title of Final, click "Winner" on Bronze match, and hold
     Delete until the key repeats.
   - Right answer: just that wire is cut. The help gives the key as "Cut the wire in hand, or remove
     the chosen card", and it was pressed once, with a wire in hand.
   - What it did: it cut the wire, and then removed Final with its four wires and its time, with no
     message. Games went from 45 to 44. It takes two Undos to get back.
2. **After opening the tournament that's already shown, the Undo that's offered takes back other work.**
   - Input: Main round, timed. Delay all courts from 12:30 by 45 minutes, so the last whistle is 18:40.
     Download it, and open that file, as one would to check a copy. The page says "Opened. Undo brings
     back what you had." Press Undo.
   - Right answer: 18:40, which is what she had, or else a message that doesn't offer Undo.
   - What it did: it took back the delay, and the last whistle was 17:55. Redo brings it back.

### For the owner to decide

Each of these was seen. README.md allows it or is silent, but it could hurt an organizer.

1. **Looking through the formats loses her work.** Edit a tournament, open each of the five formats,
   choose one of them, and reload. Her own tournament is gone from the list, which holds five untouched
   formats under its name. The sixth opening counts even if it changes nothing. The dialog says that
   five are kept, but not which one is about to go.
2. **A format drops teams and makes some up, and doesn't say which.** With 14 teams of her own, open
   **Knockout for every place** and then **Main round**. Six of hers are now Skagen, Hobro and so on.
3. **A double click on "Delay games" delays twice.** On Main round, timed, 45 minutes from 12:30 gives
   19:25 and not 18:40. The message shows twice, and one Undo takes back half.
4. **"Nothing to fix" ignores the hall.** It stays green with Final at 23:50 on court 9, in a hall of
   three courts that closes at 20:00.
5. **A swap in a carrying group erases times and scores.** On Main round, timed, drag slot 2 of Main 1
   onto slot 3, and back. The page says only "Swapped", but two games are left with no time. Checks
   does list them.
6. **Scores stay with the slots when teams are swapped.** Enter Skagen 20, Thisted 10, and swap Skagen
   with Skive. Skive now has the 20.
7. **Names that look alike pass as different.** Two spellings of "Århus" and a team whose name is one
   zero-width space were taken, with "Nothing to fix".
8. **A refused delay doesn't say that nothing moved.** Court 1, 12:30, 180 on Main round, timed, gives
   "Main 1 can't feed Semi-final 1 unless that starts later. Change or clear a time first."
9. **The timetable can't be searched for one group.** On Main round, "Group A" finds 33 games, with all
   of Groups C and D among them, where Group A has 6. The CSV takes the rows that are found.
10. **A damaged list of replaced tournaments shows as empty,** with no message and no download.
11. **While Times is open, messages cover "Cancel" in New or open,** at 1280 by 800. Escape still works.
