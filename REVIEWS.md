# Reviews

## 2027-01-09, at 44279d4

One bug, in how a lane is drawn. I saw no wrong verdict, count, twin or clue, no lost data and no
panic. Sequences below are given as the address has them.

### The bug: a lane can hide an event completely

Open this file, with the opening example, in a window 1,400 pixels wide.

    Run,Robot,Floor,Load,Time,Event
    A,Kit,Epoxy,Heavy,10,turn
    A,Kit,Epoxy,Heavy,12,slip
    A,Kit,Epoxy,Heavy,15,stop
    A,Kit,Epoxy,Heavy,60,rescued
    B,Kit,Epoxy,Heavy,10,turn
    B,Kit,Epoxy,Heavy,12,slip
    B,Kit,Epoxy,Heavy,12.04,traction
    B,Kit,Epoxy,Heavy,60,delivered

- **Right answer.** B's lane shows its traction control. README.md says "Badges that would hide each
  other move apart, and a tick above the lane marks each one's true time", and leaves badges out
  only past 32. B has three events, and this is the one that could explain why it didn't stall.
- **What it did.** B's lane shows the turn, the slip and the stop that didn't come, both in the list
  and in the opened pair. The traction control's badge is wholly behind the slip's, and has no tick,
  so the two runs look the same up to the stop. With under five pairs there's no clue to pick it out
  by. Only the replay's floor and the whole log show it. Logs in milliseconds can easily have events
  this close.

### For the owner to decide

Each of these follows the rules or is left open by them, and could still mislead someone.

1. **A file that's cut short can give a false match.** A run has a slip at 3, and then "battery" and
   a stop, both at 7. It doesn't match `slip-5_no-stop-4`. Lose the file's last row and it does,
   since a cut-off log is trusted through its last millisecond. It also matches if the file ends in
   the middle of the stop's row, at "sto", which is then listed as not searched.
2. **Repeated rows count as distinct events, with no warning.** A run with one slip doesn't match
   `slip-5_slip-1`. Paste its rows in twice, as overlapping exports would, and it does. The file is
   only refused if the header or an ending is repeated too.
3. **Only a restart shows that a robot moved off.** With a docking at 1, a turn at 20 and a slip at
   21, the replay says "Docked" through the turn and the slip, while the lane draws the robot as
   moving. With a stop in place of the docking, both say that it's standing still. Neither README.md
   nor "File format" says that a log needs restarts. Verdicts aren't affected.
4. **Rounding can make a right verdict look wrong.** With a slip at 10 and a stop at 15.02, the
   reason is "No stop within 5 s of the wheel slip", and the whole log has them at 0:10.0 and
   0:15.0. Only a saved file shows the exact times.
5. **Names that differ only in the middle look the same in their rows.** At 1,400 pixels,
   2027-01-07_AMR7_trial141 and 2027-01-07_AMR8_trial141 both read "2027-01-07_A… ial141". The
   tooltip tells them apart.
6. **"Save logs" writes a name such as `=1+1` as it is,** so a spreadsheet would run it. That matters
   if logs come from someone else. "Save as CSV" guards such names.

### What I tried

All of it was in the built page, in Chromium.

- **Answers.** 220 random searches, each of its own shuffled file of 80 runs, against a brute-force
  model written for this review. The files had many ties, times a millisecond either side of a
  limit, and runs near 86,400 s. Verdicts, steps passed, 4,445 matches with their twins, and 111
  clues all agreed. I saved and reopened a fifth of the files, and no verdict or reason changed.
- **Files.** About 45 odd ones: ways to write a time, encodings, line endings, quotes, rows inside a
  note, odd names, and files cut short or doubled. I also chose a file again after editing it, and
  dropped two files, a folder, and a file on an opened run.
- **Controls.** 40 random sessions of 45 clicks, drags, undos and files, each of which ended like a
  fresh page with the same search. Also bad limits, damaged links, the table's search and filters,
  scrolling long lists to their ends, and long names at widths from 320 to 1,680 pixels.
- **Size.** With four files of 100,000 rows, changing a step or opening a run took at most 0.8 s.
  A 47 MB file with 156 columns opened in 5 s. One of just 50 MB grew when saved, and opened again.
