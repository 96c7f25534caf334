# Reviews

## 2027-01-09, at 44279d4

One bug, in how a lane is drawn. I saw no wrong verdict, count, twin or clue, no lost data and no
panic. Sequences below are given as the address has them.

### The bug: a lane can hide an event completely

Open this file, with the opening example, in a window 1,400 pixels wide.

    Run,Robot,Floor,Load,Time,Event
    A,Kit,Epoxy,Heavy,10,turn
    A,Kit,Epoxy,Heavy,12,slip
    A,Kit,Epoxy,Heavy,15,stop
    A,Kit,Epoxy,Heavy,60,rescued
    B,Kit,Epoxy,Heavy,10,turn
    B,Kit,Epoxy,Heavy,12,slip
    B,Kit,Epoxy,Heavy,12.04,traction
    B,Kit,Epoxy,Heavy,60,delivered

- **Right answer.** B's lane shows its traction control. README.md says "Badges that would hide each
  other move apart, and a tick above the lane marks each one's true time", and leaves badges out
  only past 32. B has three events, and this is the one that could explain why it didn't stall.
- **What it did.** B's lane shows the turn, the slip and the stop that didn't come, both in the list
  and in the opened pair. The traction control's badge is wholly behind the slip's, and has no tick,
  so the two runs look the same up to the stop. With under five pairs there's no clue to pick it out
  by. Only the replay's floor and the whole log show it. Logs in milliseconds can easily have events
  this close.

### For the owner to decide

Each of these follows the rules or is left open by them, and could still mislead someone.

1. **A file that's cut short can give a false match.** A run has a slip at 3, and then "battery" and
   a stop, both at 7. It doesn't match `slip-5_no-stop-4`. Lose the file's last row and it does,
   since a cut-off log is trusted through its last millisecond. It also matches if the file ends in
   the middle of the stop's row, at "sto", which is then listed as not searched.
2. **Repeated rows count as distinct events, with no warning.** A run with one slip doesn't match
   `slip-5_slip-1`. Paste its rows in twice, as overlapping exports would, and it does. The file is
   only refused if the header or an ending is repeated too.
3. **Only a restart shows that a robot moved off.** With a docking at 1, a turn at 20 and a slip at
   21, the replay says "Docked" through the turn and the slip, while the lane draws the robot as
   moving. With a stop in place of the docking, both say that it's standing still. Neither README.md
   nor "File format" says that a log needs restarts. Verdicts aren't affected.
4. **Rounding can make a right verdict look wrong.** With a slip at 10 and a stop at 15.02, the
   reason is "No stop within 5 s of the wheel slip", and the whole log has them at 0:10.0 and
   0:15.0. Only a saved file shows the exact times.
5. **Names that differ only in the middle look the same in their rows.** At 1,400 pixels,
   2027-01-07_AMR7_trial141 and 2027-01-07_AMR8_trial141 both read "2027-01-07_A… ial141". The
   tooltip tells them apart.
6. **"Save logs" writes a name such as `=1+1` as it is,** so a spreadsheet would run it. That matters
   if logs come from someone else. "Save as CSV" guards such names.

### What I tried

All of it was in the built page, in Chromium.

- **Answers.** 220 random searches, each of its own shuffled file of 80 runs, against a brute-force
  model written for this review. The files had many ties, times a millisecond either side of a
  limit, and runs near 86,400 s. Verdicts, steps passed, 4,445 matches with their twins, and 111
  clues all agreed. I saved and reopened a fifth of the files, and no verdict or reason changed.
- **Files.** About 45 odd ones: ways to write a time, encodings, line endings, quotes, rows inside a
  note, odd names, and files cut short or doubled. I also chose a file again after editing it, and
  dropped two files, a folder, and a file on an opened run.
- **Controls.** 40 random sessions of 45 clicks, drags, undos and files, each of which ended like a
  fresh page with the same search. Also bad limits, damaged links, the table's search and filters,
  scrolling long lists to their ends, and long names at widths from 320 to 1,680 pixels.
- **Size.** With four files of 100,000 rows, changing a step or opening a run took at most 0.8 s.
  A 47 MB file with 156 columns opened in 5 s. One of just 50 MB grew when saved, and opened again.

## 2027-01-09, a second look, at 5edaca0

Two small bugs, one in the replay and one in "Copy a link". I saw no wrong verdict or reason, no
lost data and no panic. The code hasn't changed since the review above, so its bug is still open.

### Bug 1: the replay's floor loses pins off its top, even the one for the match's own stop

Open this file, with the opening example, in a window 1,400 pixels wide. Press A, and let the replay
run to its end.

    Run,Robot,Floor,Load,Time,Event
    A,Kit,Epoxy,Heavy,10,turn
    A,Kit,Epoxy,Heavy,11,slip
    A,Kit,Epoxy,Heavy,11.1,slip
    A,Kit,Epoxy,Heavy,11.2,slip
    A,Kit,Epoxy,Heavy,11.3,slip
    A,Kit,Epoxy,Heavy,11.5,stop
    A,Kit,Epoxy,Heavy,60,rescued
    B,Kit,Epoxy,Heavy,10,turn
    B,Kit,Epoxy,Heavy,11,slip
    B,Kit,Epoxy,Heavy,60,delivered

- **Right answer.** A's floor has a pin for its stop. README.md gives a lane room for 32 badges
  "besides those that explain its attempt", "so a rare event keeps its badge amid chatter", and says
  that the replay's pins are thinned in the same way. A has six events, and a step used the stop.
  The dialog does say that crowded events may not all have a badge, but README.md says which do.
- **What it did.** The floor shows the turn and a column of slips, the fourth of them cut in half by
  its top edge. The stop's pin is wholly out of sight. In a longer burst, so were a load shift and a
  call for help. The lane, the whole log and "Standing still" do show the stop.
- **On the made-up trials** it happens at 390 pixels. In "Stalls, and stays stuck", open #1282 beside
  #1082, and #1082's restart has no pin in sight.

### Bug 2: "Copy a link" can copy an earlier search

In the opening example, sweep step 2's slider from end to end for five seconds, and let go at 11 s.
Press "Copy a link to this search" a quarter of a second later.

- **Right answer.** The link has `slip-11`, as the page does. README.md says that the address holds
  the sequence.
- **What it did.** In four of ten tries, the link had 2, 16, 17 or 18 s in place of 11, so whoever
  follows it gets another search. Nothing warns of that. It takes a quick hand: with a pause of
  0.6 s, all ten links were right, and the address bar soon catches up.

### For the owner to decide

These follow the rules, and are numbered on from the six above.

7. **Names that look the same can split a run, and give a false match.** Run "A 1" has a turn at 10,
   a slip at 12, an obstacle at 13 and a stop at 14, and is delivered. If the obstacle's row has a
   no-break space in the name, it becomes a second run, with no warning, and the first matches the
   opening example. A zero-width space does the same. Two spaces for one, or an accent that's encoded
   another way, also give two runs whose rows read the same.
8. **A twin may have had the very trouble that's searched for.** A stalls 4.9 s after its slip. B
   stalls 5.1 s after, calls for help, stands for eight minutes, and is then delivered. C turns, and
   is delivered with no trouble. The opening example puts B beside A under "Began alike, ended well",
   since shared steps rank above stalls. SPEC.md asks for "uneventful" runs.
9. **An absence is trusted through a signal loss.** With a slip at 10, a signal loss at 11, a
   reconnection at 50 and delivery at 60, the run matches `slip-5_no-stop-30`. That's right if the
   robot keeps its own log, and proves nothing if its events are logged over the radio.

### What I tried

All of it was in the built page, in Chromium, and was chosen as what the first review left out.

- **Opened runs.** 167 random searches, with 4,175 runs opened and 6,280 attempts, against a
  brute-force model written for this review. Each attempt's reason was true of its log, and no first
  event was missing. The ticks, the whole log, and the replay's caption and number of pins at a random
  moment all agreed. I also scrolled through "Show all 300 attempts" at two widths.
- **The browser.** Leaving and coming Back, a script that's slow to load, Undo in an opened run and
  in the middle of a move, moving steps by touch and by keyboard, pasting text that comes with a
  picture, and dark mode.
- **"All runs".** Sorting and then saving, saving under a filter while the steps change, and names
  such as `a,b`, `%41` and `007`. Robots named 1 and 01 can swap places in the filter when one is
  ticked, but the rows are right.
- **Names** in Hebrew, Arabic and emoji, and with a line break, keep their last six characters.
- **Wasteful files** of up to 49 MB: blank lines, empty cells, one line, one huge note, an unclosed
  quote, and a fault in every row. The slowest took under 10 s to open or refuse.
