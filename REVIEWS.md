# Reviews

## 2027-01-09, of e75bef7

**Tried,** on the built page in Chromium, with real pastes and keys:

- 300 drawn tickets near their limits, in both systems and with both kinds of moisture, against exact
  fractions. Every verdict, ratio and allowance agreed, on the page and in the log after a reload.
- About 110 wordings and layouts, odd text, huge figures and a ticket of 298 lines. None panicked or
  took over a second.
- Taking a moisture, Undo, two tabs, full storage, the file, a phone's width, and many ways of getting
  from one truck to the next. All four bugs are in that last group.

Below, the ratio is 0.45, and A is the ticket in TICKET.md: number 1042, "Within limits", 0.417 and
24 gal left. B is A with the number 1043 and 280 gal as both of its water's figures, and is over by
6 gal. C is A with the number 1044 and the sand's moisture blank.

### Bugs, worst first

**1. Erasing a ticket in steps takes back its last correction, and a wet truck is logged as passing.**

- *Input.* Paste A with the sand at `4.55%`. Select `4.55` and type `9`, which gives "Outside limits",
  0.477 and over by 20 gal. Hold Backspace until the box is empty, or delete from FLY ASH down and
  then the rest. Paste C.
- *Right.* 1042 stays over by 20 gal, and C is offered 9%, as happens if the box is emptied in one
  step. README.md says that the log keeps "the last text that could still be concrete".
- *Seen.* With no warning, 1042 is "Within limits", 0.386 and 46 gal left, in the log, in the file and
  after a reload. Opening it shows `4.55%` again, and C is offered "Use 4.55% from 1042". Other
  corrections that shorten the text are lost too: `300 gal` of added water, corrected to `30 gal`, is
  logged as 300.

**2. An address or a date after the word "Ticket" makes each truck overwrite the last.**

- *Input.* Put the line `DELIVERY TICKET     1200 Quarry Road` above both B and A, which keep their own
  lines `Ticket 1043` and `Ticket 1042`. Paste B, type 10 under "Added on site" and reject it. Paste A
  over it.
- *Right.* Two entries: 1043, rejected and over by 16 gal, and 1042, undecided and with 24 gal left.
  The tickets print different numbers and weights, and README.md says that only "Remove" and "New
  pour" drop entries. Its rule for a plain number allows this reading, but no owner would want it.
- *Seen.* One entry, named 1200: "Within limits", 0.431, 10 gal added, 14 gal left, "Rejected". The
  wet truck is gone, with no notice or Undo, and the next has its water and its decision. Tickets that
  begin `Batch Ticket 09JAN27  No. 1042` overwrite each other too.

**3. Pasting the next ticket below the last, and then deleting the last in steps, loses that truck.**

- *Input.* Paste A, type 20 and accept it, which leaves 4 gal. Paste B on a new line below it. Put the
  caret before B's first line, and hold Backspace until A is gone.
- *Right.* 1042 keeps its 20 gal, its 4 gal left and its decision, and 1043 is over by 6 gal, as happens
  if A is deleted in one step. README.md only warns of this for a ticket with no plain number.
- *Seen.* With no notice, 1042 is gone. 1043 has its 20 gal and is over by 26, "Accepted, but not within
  limits". Pasting A again offers the whole 24 gal.
- *Also seen.* Delete A's table first and then its first line, and 1042 is logged with B's weights:
  "Outside limits", 0.486. Or empty the box and paste B, and 1042 is left as "Can’t pass yet".

**4. Deleting half a ticket and pressing "Next truck" logs the half.**

- *Input.* Paste A with the last line `Water added on site: 30 gal`, which is over by 6 gal. Delete
  from FLY ASH down, and press "Next truck".
- *Right.* The entry stays "Outside limits" with 30 gal added, as it does if the next ticket is pasted
  over the half. README.md says that "deleting half the ticket on the way to the next" isn't a correction.
- *Seen.* The notice says "The last truck is in the log", but its entry is "Can’t pass yet" with 0 gal
  added, and opening it gives only the first three lines. Choosing another entry in place of "Next
  truck" spoils the entry too.

### For the owner to decide

Each of these was seen, and could hurt a user. README.md names or allows most of them.

**The log**

- Take A with the last line `Water added on site: 30 gal`, backspace over just that line, and then paste
  B over the rest. That counts as a correction, so 1042 goes from over by 6 gal to "Within limits".
- Water that's typed into an emptied box is the last truck's (your decision 6). Empty A's box, type 30
  and paste A as 1043: it passes with 24 gal left, and 1042 now fails. A ratio of 0.40 that's typed
  then fails 1042 too.
- Ticket 1000, pasted over a ticket 999 whose other lines are the same, takes its place with no notice.
  It gets its water, its decision and its taken moisture. So does a ticket with no number that differs
  in one line. Another truck with the open one's number takes its place too.
- A number such as `A-1042` isn't plain. After 20 gal are added, its reprint gets a new entry and the
  whole 24 gal. So does a truck that was removed.
- When storage is full, the page warns that "your latest work will be lost". After a reload the latest
  truck was there, and it was an earlier one, saved before the storage filled, that had gone.

**An earlier truck's moisture**

- A row that wasn't batched is offered. After a truck with `STONE  0 lb  0 lb  0.0%  1.5%`, the button
  says 0%, and the load passes with 35 gal left and no question. The truck before, which did batch that
  stone, had 2.5%, at which the load is over by 19 gal. README.md doesn't name this.
- Take a free 6%, which is over by 32 gal, and then change your answer to total moisture. The load
  passes with 24 gal left, and still says "SAND moisture from 1042", whose figure was free.
- A figure that's taken while the page asks "same truck?" can leave 1042 with "SAND moisture from 1042",
  or give a truck the figure of one that came after it.

**Reading.** A still passes with 24 gal left, and asks nothing, with any of these as its last line:

| What's missed | Lines |
|-|-|
| Added water (your decision 2) | `Thirty gallons added`, `Water added: lO gal`, `Max slump reached, water added: 30 gal`, `topped up at job: 30` |
| Water after a limit's words | `Water allowed: 24 gal   Water used: 30 gal`, `Max water 24 gal   Used 30 gal`, `Water held back 30 gal, all used on site` |
| Water after a setting's or a total's words | `Temp. water 30 gal`, `Slump adjust water 30 gal`, `Total on site: 30 gal`, `Net water 200 gal` |
| A higher total that's worded otherwise, or garbled | `Total mix water: 360 gal`, `Total batch water 360 gal`, `Water total: 360 gal`, `Total water: 36O gal` |
| A cryptic row that's garbled | `MIX H  25O  25O` |

- So it does with `RECYC  250  250` above the heading, or `Water added on site` and then `30  JS` there.
- `RECYC  1.050 L  1.050 L`, once it's called water, counts as about one liter.
- Under `Free Moist %`, a variance of 0.6 that stands below the `%` is taken for the sand's blank
  moisture, and the load passes.
- Of two columns with one meaning, the second is dropped unasked, which README.md doesn't name. Under
  `Batched A  Batched B`, water of `110 gal  160 gal` counts as 110, and a load at 0.513 passes at
  0.444. The same goes for `Free Moist (set)  Free Moist (probe)`.

## 2027-01-09, a second look, of fa9d051

The code is the same as above, and so are A, B and the ratio.

**Tried,** on the built page in Chromium, where the first review didn't look:

- About 100 more tickets, with a second amount on a line, unknown columns, spaced thousands and other
  line endings. What a left-out line does to later trucks. Reprints of the open truck.
- Printing, with a log of 46 trucks. The copied report. Ctrl+Z, double clicks and double taps.
- About 6,400 random steps over the fields and buttons. None panicked, and every reload gave the same
  verdicts. Leaving aside Undo and the buttons that drop entries, none changed a truck that wasn't open.
  Nine changed the truck that was being left. They look like bug 4, but I didn't trace each one.

### Bugs, worst first

**1. Water or ice that's beside the plant water's weights is dropped unasked, and a wet load passes.**

- *Input.* In A, write the water's row as `WATER       252 gal     250 gal +30 gal`. Or add a column
  `Job water` to the heading, with `30 gal` under it on that row. Or a column `Ice`, with `250 lb`.
- *Right.* Over by 6 gal, or a question, as there is for `+ 30 gal` and for a column `Site water`.
  README.md says that "any amount in gallons or liters is counted or asked about", unless its line
  opens as a total, a setting or a limit does.
- *Seen.* "Within limits", 0.417 and 24 gal left, with nothing to confirm. Columns named `Add water`,
  `Truck water`, `Wash water` and `Manual` do the same.

**2. Of two additions on one line, only the second is counted.**

- *Input.* A with the last line `Water added on site: 20 gal; 10 gal`.
- *Right.* Over by 6 gal, or a question, as there is with a comma for the semicolon. README.md says that
  a line with "two figures that could be the amount, can't be counted at all".
- *Seen.* "Within limits", 0.431 and 14 gal left, with no question, and the log has 10 gal added. So it
  is with `Water added on site:  20 gal  10 gal`, `Water added on site 20 gal +10 gal` and
  `Water added on site: 10 gal; 10 gal; 10 gal`.

**3. A row that's left out once is left out of every later truck, and no verdict says so.**

- *Input.* Head A's weights `Target (lb) Actual (lb)`, and add the row `RECLAIM     250         250 MAN`.
  Its weights can't be read, so press its only button, "Leave out", and type its 30 gal under "Added on
  site". That's over by 6 gal. Paste the same ticket over it, with the number 1043.
- *Right.* 1043 asks about the row, as it does without `MAN`. README.md says that "a row with weights
  that you leave out is left out for that truck alone, and the verdict says so".
- *Seen.* 1043 is "Within limits" with 24 gal left and no question, and so is a truck after "New pour"
  and a reload. Neither truck's verdict or entry mentions the row. Only the margin says "Left out".

**4. A reprint that's waiting on a question is thrown away, and its truck is logged as passing.**

- *Input.* Paste A and accept it. Paste its reprint over it, with the water's row as
  `RECYC  280 gal  280 gal`. It's "Can’t pass yet" and flagged, and would be over by 6 gal once that's
  called water. Don't answer, and paste the next truck's ticket over it.
- *Right.* 1042 keeps the reprint and its flag, as it does if that row is spaced like the others.
  README.md says that other text with the open truck's number is a correction.
- *Seen.* 1042 is "Within limits", 24 gal left and "Accepted", with no flag. Opening it, after a reload,
  gives the first text. Unlike the first review's bug 1, nothing was erased.

**5. Ctrl+Z puts another truck's ticket into the open one.**

- *Input.* Paste A, then B over it, and then A as 1044. Choose 1042 in the log, and press Ctrl+Z in the
  box. Pressing it once too often in the note does the same.
- *Right.* Nothing happens, since 1042's ticket wasn't edited. README.md says that "nothing that you do
  to one truck changes another".
- *Seen.* All of B is joined to 1042's last line, and its entry becomes "Can’t pass yet".

**6. A printed ticket is cut off at about 70 characters.**

- *Input.* Print, on Letter paper, a ticket of 80 columns that has `Water added on site: 10 gal` at the
  end of a line.
- *Right.* The record that she hands in has the whole ticket.
- *Seen.* The paper has a scroll bar, and lacks the 10 gal and the absorption column. If the box was
  scrolled, the labels are cut off too.

### For the owner to decide

Each of these was seen, and isn't in the first review.

- A plant's total that's a row of the table, `Total water 300 gal     360 gal`, is asked about as a
  row. Once it's left out, only its target is compared, so A passes although the actual is 20% higher.
- A still passes, and asks nothing, with `Mix design 4000AE   Hot water 30 gal` or
  `Truck 7 Washout 250 lb` as its first line. `Water added on site . . . .30 gal` counts as 0.3 gal,
  and a moisture of `>4%` as 4%.
- For `Water added: 20 gal`, the button says "Count as plant water". The ratio is then right, but the
  log and its file say that 0 gal was added on site.
- Press "Next truck", type 30 gal, and choose a truck in the log. The 30 gal go with no notice or Undo,
  though pasting that truck's text would have added them.
- An absorption or a ratio that's typed while the page asks "same truck?" doesn't reach that truck.
  Sand that was just given an absorption of 0.2% goes back to 1.5%, and 0.445 to 0.417.
- Two taps on "Remove", half a second apart, remove two trucks, since the next one slides under the
  finger. Only the second has an Undo. A quick double click or tap removes just one.
- After "Next truck", the Undo stays while the next ticket is pasted and judged. Pressing it drops that
  truck from the log, with its water and its decision.
