# Concrete Ticket Explained

This web page is for a site inspector who has a concrete truck waiting. You paste the truck's batch
ticket, and the page accounts for all of its water, including what came in with wet sand or was
added on site. It tells you whether the load is within your project's limits, and how much more
water it can take. It has no server, and keeps what you enter in your browser.

## Starting it

You need Stet, and Node 22.15 or later. Run this in the project's folder, and open
http://127.0.0.1:8080.

    stet run --watch

`stet release` writes a copy to site/dist that you can put on a web host. Stet's pages are
experimental, and have been tried mostly in Chromium.

## Checking a truck

1. The first visit opens on a made-up example. Press "Use my own ticket", and paste this into the
   box. The margin shows what each line was taken for.

```
Ticket 1042   Truck 7
Material    Target      Actual      Total moisture   Absorption
CEMENT      5,000 lb    4,980 lb
FLY ASH     1,020 lb    1,020 lb
SAND        13,700 lb   13,780 lb   6.0%             1.5%
STONE       18,200 lb   18,090 lb   0.5%             1.5%
WATER       252 gal     250 gal
AIR         128 oz      128 oz
```

2. Answer anything that appears under "To confirm", such as an unfamiliar label or a missing
   moisture. This ticket asks nothing.
3. Type 0.45 as the "Highest water-cement ratio". The page says **Within limits**, with a ratio of
   **0.417** and **24 gal** left.
4. Look at the bucket, which traces the water. The plant put in 250 gal, the wet sand brought 70.1
   gal and the admixture 1 gal, and the dry stone soaks up 21.6 gal. Below it are each aggregate
   taken apart, each ingredient's departure from its target, and the sums, which you can copy or
   print.
5. Type 20 under "Added on site". The ratio is now **0.445**, with **4 gal** left. With 30, the page
   says **Outside limits**, over by **6 gal**.
6. Mark the truck "Accepted" or "Rejected", and press "Next truck". The pour log, at the foot of the
   page, lists every truck. You can choose one to go back to it, and download or print the log to
   hand in.

The page can misread a ticket, so check the margin against the paper. "Review or change" lists every
line.

## What is proved, and what is only tested

The proofs begin with what was read from the ticket and with your answers, and end with the verdict,
the sums and the bucket's layers. A sum that's too large to hold stops with an error. These are
**proved**, in the files that are named:

- Water absorbed inside the stone never counts as mixing water. An aggregate's dry, absorbed and
  free parts add up to its wet weight, and the water that's judged is that of the counted rows and
  what you typed. The bucket's layers are those shares. (moisture, account, bucket)
- Every line that was read is counted once at the weights that were read, or is unrecognized, or is
  set aside. One that was read as a row, or as added water or ice, is only set aside if you said so.
  An ordinary row is counted unasked, and one that repeats a label, or on which a second amount of
  water was found, isn't. (line_rules, lines)
- A load gets no pass or allowance while a row is unrecognized, a moisture is missing, a higher
  total or unlikely dryness is unconfirmed, or the page is asking whose ticket it is. It gets a
  verdict exactly when nothing is open or missing, and it could be concrete. It then passes exactly
  when it's within the ratio and the tolerances that you entered. (wetness, concerns, form, limits,
  review)
- Adding the whole allowance keeps a load within its ratio, and one more gallon or liter wouldn't.
  An excess and the ratio are rounded up. (allowance, review)
- Opening or removing a truck, or starting the next, leaves the rest of the log as it was. The truck
  that you leave keeps its typed water, limits and labels, and the next starts with no typed water
  or moisture. A correction keeps the water that you typed. (pour, intake, correction)
- While your own truck is shown, a paste that was found to be a whole ticket never corrects it
  unasked, unless the paste, or the box with it, is a text that the truck has had. (arrival)
- A log entry has its truck's own verdict, limit and allowance, and is flagged exactly when it's
  accepted and isn't within limits. The open truck is listed once, and the entries are in order.
  (log_entry)
- A moisture is only offered for a blank field, from the latest earlier truck that offers one in
  range for the same label and kind. A figure that's recorded as taken is never used as the other
  kind. (borrowing, offer, wetness)
- Limits from an example replace none of your own. (examples)

These are **only tested**, on made-up tickets. No real plant's ticket has been tried.

- Reading the ticket is tested on drawn tables, wordings and spacings. A row, a moisture, a total or
  added water that's missed can let a wet load pass.
- Telling the next truck from a correction, and which text a truck is logged with, are tested on
  drawn pastes, keystrokes and ways of erasing. That includes telling a whole ticket, and leaving an
  example.
- The rest of the log, "Same truck", Undo, which trucks a changed limit reaches, and finding and
  taking an earlier truck's moisture are tested on the page, partly against a plain list of trucks.
- Saving, the file, confirmations, and everything that's drawn or worded are tested on the page,
  against answers that were worked out by hand.

## Known faults and limits

**In reading a ticket.** Unless it says otherwise, correct the text in the box, or type the missed
water under "Added on site".

- Added water is missed if it's spelled out or garbled (`Thirty gallons added`,
  `Water added: lO gal`), has no unit beside other words for adding (`topped up at job: 30`), or
  shares the line below its name with a word (`30  JS`).
- Water is missed after the words of a limit, a setting or a total, as in
  `Max slump reached, water added: 30 gal`, `Max water 24 gal   Used 30 gal`,
  `Slump adjust water 30 gal` or `Net water 200 gal`. So is water in a column of the plant's
  workings, and a line of totals whose two weights are in different units, or follow a colon and
  can't be read.
- `Total water: 30 gal` on the line below "Water added on site" is taken for the plant's total.
- `. . . .30 gal` is read as 0.3 gal, and `>4%` as 4%. Under a cryptic label with no moisture,
  `1.050 L` is read as about one liter.
- Two additions that stand where a target and an actual would, as in `SITE WATER  15 gal  15 gal`,
  count as the second alone.
- A row is missed above the heading if it has no unit, unless it's plainly water or has an
  ingredient's name and two weights. So is one that follows paperwork there
  (`Truck 7 Washout 250 lb`), and anywhere, a garbled one with no unit and a word such as "mix"
  (`MIX H  25O  25O`).
- A blank cell can be filled by its neighbor's figure, if that reaches under the cell's name, or if
  neither spacing nor units show which cell is blank. So can a blank moisture, by a variance under a
  lone "%" beside its name. Check each moisture under the bucket.
- The second of two like moisture columns is dropped. Delete the one that doesn't apply.
- A "Total water" row with two weights is compared by its target. A total that's garbled, worded
  otherwise (`Water total: 360 gal`), spaced between its thousands or below its name isn't compared
  at all. Compare it with the sums yourself.
- A harmless figure on the water's row, under a name that the page doesn't know, is asked about on
  every truck. Delete it.
- `Water added: 20 gal` is offered as plant water, which leaves it out of the log's "Added on site".
  Choose "Water added later" from the list.
- An ounce is rounded up, so a load that's exactly at its limit can show as over. Give that row in
  gallons.

**In going from truck to truck.**

- A ticket with no plain number that's retyped over the last, or any that's pasted a line or two at
  a time, can take the last truck's place in the log. Press "Next truck" first.
- In `DELIVERY TICKET  1200 Quarry Road`, the number is taken to be 1200, so every truck has that
  name and is asked about. A date such as `09JAN27` does the same. Deleting such a line key by key,
  above the real number, can log the truck twice. Press "Next truck" between such tickets, and
  remove any extra entry.
- A reprint gets a new entry and its whole allowance if its number is misread or isn't plain
  (`A-1042`), or its truck was removed. Choose the truck's entry and correct it there, or type its
  water again.
- Ctrl+Z after choosing a logged truck can join two tickets. Delete the second from the box.
- A ratio or an absorption that's typed while the page asks "same truck?" doesn't reach that truck.
  A moisture that's taken then can come from that truck itself, or a later one. Answer the question
  first.
- Undo after "Next truck" drops the truck that came since. Choose the earlier truck in the log
  instead.
- Only the last "Remove" has an Undo, and a second tap on the same spot removes the next truck.
  Paste its ticket again.
- Water or a limit that you type while the box is emptied goes to the last truck. Water that you
  type after "Next truck" is lost if you then choose a logged truck. Paste or choose the ticket
  first.
- If you erase part of a ticket and what's left could be concrete, it's logged that way, even
  without its line of added water. Press "Next truck" rather than erasing.
- The button offers the 0% of a row that wasn't batched. Type the real moisture instead.

**In handing it in.**

- A printed ticket is cut off at about 70 characters. Attach the original.
- If storage is full, a reload can lose an earlier truck, and not just your latest work. Download
  the log as soon as the page warns you.

## The rules

### The sums

- Total or free moisture is never guessed, so the page asks unless the ticket says which. Total
  moisture is a percentage of the oven-dry weight, and free moisture of the surface-dry weight.
- Stone that's drier than its absorption takes water out of the mix, which adds to the allowance. A
  free moisture that's further below zero than the absorption counts as missing. With no absorption,
  the floor is -10%.
- A liquid admixture counts as water by its whole volume, unless you enter a smaller share. Fly ash
  and slag count as cement, unless you turn that off. A gallon of water is 8.34 lb.
- An ingredient outside its tolerance fails the load, even with water to spare. The tolerances start
  at 1% for cement, 2% for aggregate, and 3% for water and admixtures. Each row is checked by
  itself, against its target as printed. The ratio has no starting value.
- A load that can't be concrete gets no verdict. That's one with no cement, with less aggregate than
  cement, or with a ratio under 0.20.
- The water that you type is in the unit that's shown beside it, which follows the ticket's first
  weight.

### Rows and columns

A ticket needs a target and an actual weight on each row. The columns can be in any order, under a
line that names them, and separated by spaces, tabs, bars, semicolons or commas. A row can also name
its own figures, as in `Sand: target 900 kg, actual 905 kg, total moisture 5%, absorption 1%`. The
units are lb, gal, oz, kg, L and mL, and all amounts are for the whole load.

A heading's unit is used if it names just one, and only for a row that has a target and names no
other. A solid with no unit takes pounds or kilograms if all the other rows agree. A weight such as
"1.050" could be a thousand and fifty, so cement, aggregate or plant water that's written so has to
be retyped.

A word or a sign one space before the name of a moisture or an absorption may head a column of its
own, as in "% Free Moist". The figure is then only read if some of it stands under its own name, so
it's always asked for if the columns don't line up.

The page asks about these rows:

- It asks about an unfamiliar label once for the project. Plain "Slag" is unfamiliar, since it may
  be an aggregate, but "Slag cement", "GGBFS", "GGBS" and slag of grade 80, 100 or 120 are familiar.
- It asks about a row that repeats a label, a second row of cement, and sand, stone or ash of the
  same kind and weight as an earlier row. A ticket that's pasted twice would double the allowance.
- It asks about cement, ash or slag that has a moisture or an absorption, and about those, sand or
  stone given by volume.

A row that you leave out is left out for that truck alone, even if it can't be read, and the verdict
and the entry say so. A line is only remembered for later trucks if it names no ingredient, and all
of its figures are plainly part of an address, a phone number, a date or a time. An absorption that
you type is remembered for its label.

### Added water and ice

A line is never set aside without your say if it has a figure, and either gives an amount of ice
other than a total, or says "added", "extra" or "additional" along with water, gallons or liters.
Any spelling that the page knows will do, such as wtr, wat, H2O, gl or ltr. That holds wherever the
line stands and whatever else it says, and leaving it out is for one truck alone. Where those words
have no figure, the page asks about the next line if it holds only figures, or has an amount after
"Actual" or "Actual water".

A plain limit, which begins with "Max" or "Maximum" and has one figure, asks nothing. Nor does a
blank to be filled in, or a warning with no figure. If the amount is in doubt, the page asks:

- A line that sounds like a limit, or has two figures that could be the amount, can't be counted at
  all. Correct its text, or leave it out and enter the water under "Added on site".
- An amount beside another figure, a total of added water, and an amount that an earlier such line
  has too are confirmed on every truck. The page can't tell if you type the same water in yourself.
- An amount with no unit on its line doesn't take the table's, unless it has a target too.
- Any figure on a line with the word "ice" may be its amount, unless it's plainly a total, a
  temperature or a place such as an ice rink.

Any other amount in gallons or liters is counted or asked about, unless the words that open its line
tell of a total, a setting or a limit. Water in the drum or from the site isn't counted if another
figure on its line could be its amount, and figures under its name are asked about.

### A second amount on a line

A line with a second amount of water or ice can't be counted, unless the layout shows that amount to
be a target or the plant's own working. Give it its own line, or leave the line out and enter all of
its water yourself. On a row of water or ice, that goes for any figure above zero that isn't a
percentage. On other rows it goes for gallons and liters, and for what's in a column of added water
or ice.

- Workings stand in a column that's named as one, such as "Design", "Actual Wat", "Free water",
  "Trim", "Temp" or "Bin". Under plain "Water" or "Gallons", a row of water can only repeat its
  weight. A variance with a unit has to be the row's departure, give or take one. A figure whose
  column can't be told has to be the variance, or else suit a column of workings or be the row's
  weight in another unit, with no unknown column that it could be in.
- Two figures are a target and an actual weight on an ordinary row, or if the line names them so. On
  a line of added, site or drum water, or one with a colon, they have to stand under the table's
  columns, or be within 10% of each other where one or two spaces part all its cells. With a plus
  sign, or a colon after added, site or drum water, they never are.

### A plant's total, and unlikely dryness

A plant's own totals, design figures, trims, printed ratios and "water to add" are set aside and
never counted, unless they meet the rule for added water. You're asked to confirm these figures,
whether they're printed or typed:

- A stated total is asked about if it's more than 3% above the rows' mixing water, without the water
  that you typed. That's an amount straight after "Total water" or "Actual water", or after "Actual"
  if it's in gallons or liters, but not "Design total water". With no unit it's in gallons or
  liters, or in pounds if that would be 1,000 gallons or more. "1.200 L" is twelve hundred. A line
  that could be a row, such as a lone "Actual 298 gal", is first asked about as one.
- Batched sand is asked about if it has no free water.
- Batched stone is asked about if its total moisture is more than 2 points below its absorption, or
  its free moisture is below -2%.

Confirming changes no sum. It's for one truck, and survives a reload. It lapses when its line's text
changes, or a figure that you typed for that line, or, for a total, the rows' water. Erasing only
suspends it, so what you cut and put straight back is still confirmed.

### Whose ticket it is

A **plain number** is the word straight after "Ticket" or "Ticket No.", if it has three digits or
more and no punctuation. A **whole ticket** is any text of three lines or more, not counting blank
ones, that has an ingredient's row. Two texts are the same if only their spacing differs. Dropped
text, and text from a phone keyboard's clipboard, are taken for pastes, though neither has been
tried.

"Next truck" always leaves the open truck in the log and empties the box. The next truck keeps the
project's limits, labels, units and absorptions, and nothing else. Otherwise, the first of these
that fits an edit decides it.

1. **A logged truck's text goes back to that truck,** as choosing its entry does. The text is the
   ticket as it now stands, with your corrections. If several trucks have it, the open one stays
   open, or else the latest opens. If it's really another truck, press "It's another truck" in the
   notice. A keystroke that happens to give that text is a correction, and a removed truck, or one
   from an earlier pour, isn't matched.
2. **Plainly other text starts the next truck,** with a notice and an Undo. That's an edit that
   replaces two lines or more, or swaps the number after "Ticket" for another of the same length,
   unless the ticket keeps its plain number. It's also a ticket with another plain number that's
   pasted over the whole box, or over what's left of an erased one.
3. **Any other whole ticket that you paste is asked about,** unless it's the open truck's own text.
   That goes for the open truck's number, for an emptied box, and for a ticket that's pasted beside
   the last. Once two tickets share the box, erase the old one, or paste the new one over both.
4. **Anything else is a correction.** It keeps your water and your answers. But if it adds or
   removes several lines at once, your answers about lines that have gone or doubled are dropped,
   and assumed columns and a higher total are asked about again.

The page also asks "same truck or another?" when a ticket arrives with a logged truck's plain
number, or is corrected into one. Until you say, the logged truck stays as it was, and the new
ticket is listed as "Can't pass yet". "Same truck" takes the text as a correction, along with your
decision, your note and your answers about its lines. Water that you typed while the page was
asking, or before you pasted a logged truck's text, is added to that truck's.

### Erasing

Emptying the box decides nothing. The truck stays open, with its entry, its typed water and its
answers, however long you wait and after a reload. Its own text then corrects it. A whole ticket
with just its plain number, or without a correction that you made inside it, is asked about. Any
other text, even one letter, starts the next truck.

A box that has lost every ingredient row, as when you type a word over the ticket, waits in the same
way for the next text that has a row. That starts the next truck unless it's the same ticket, or is
retyped key by key where neither has a plain number.

Choosing an erased truck's entry brings its ticket back, with your corrections and your answers,
except about a doubled line that has lost a copy. Typing over part of a line is always a correction.
Deletions that go on from one place, as when you hold Backspace, are one run. The log has the latest
text that could be concrete, of the box's own and those that a run began with. So deleting a digit
or a stray line is a correction, and deleting half the ticket isn't.

A run ends when you delete somewhere else, delete half of what's left at once, go from whole lines
to single keys, or enter anything else for the truck, apart from a note. So a deletion at the very
spot where you go straight on erasing is part of the erasing.

### The pour log

Each of your trucks is logged in order of arrival, from its first ingredient row on. An entry is
worked out from the truck's own ticket and answers. It's named by its plain number, or else by its
place in the order, such as "Load 3", which no removal changes or passes on. Its water added on site
is what you typed and what the ticket's counted lines add, without the drum's.

- Each truck keeps what it was judged by. A limit or a project's answer that you change applies to
  the open truck and to those yet to come. So does "New project", so press "Next truck" first. If
  the open truck's limits aren't the project's, the page offers those. Taking them changes its
  ratio, its tolerances, the admixtures' share of water and whether fly ash counts, and nothing
  else.
- Your decision and your note change no verdict. An accepted truck that isn't within limits, or
  can't pass yet, is flagged wherever it's listed.
- "Download log" gives a CSV file with a row for each truck, in the page's words and the truck's own
  units. A `'` goes before a note, a remark or a ticket number that a spreadsheet would run or
  change. Printing includes the log.
- Only "Remove" and "New pour" drop entries, apart from Undo and "Same truck". An Undo is offered
  for ten seconds. It ends sooner when you go to another truck, clear anything else or change
  anything in another tab, or when a new truck comes after a removal or a new pour. The Undo for
  "New project" ends when you leave the open truck.
- The browser has room for a few thousand ordinary tickets. If it can't save, the page says so, and
  tries again at your next change. Every ticket is read again as the page opens, which takes under a
  second for 200 ordinary ones on a laptop, and far longer if they have hundreds of lines each.

### An earlier truck's moisture

Where a sand's or stone's moisture is asked for and its field is blank, a button such as "Use 6%
from 1042" offers that of the row with the same label, ignoring capitals. It comes from the latest
earlier truck, in order of arrival, that has a usable one, printed or typed. Of several such rows on
one truck, the wettest is offered. The button isn't printed. A figure is usable if all of these
hold:

- It's the same kind of moisture, total or free, on both trucks, since nothing is converted. If a
  ticket doesn't say which it gives, there's no button for it, or from it, until you've said.
- Its row has a label and is counted as sand or stone, and you've confirmed any columns that were
  assumed.
- It's in range for both rows. Its own truck needn't pass, or have an absorption.

Only the button takes a moisture from another truck, and it fills that field and does nothing else.
The figure is then this truck's own, like one that you typed, and nothing that you do to the earlier
truck changes it.

It stays the kind that it was. If the row changes between total and free, the field is blank and the
moisture is missing. The figure comes back if the kind does, unless you've filled the field since. A
figure that you type is of whichever kind the row is. One that was saved before kinds were recorded
gets the kind that its earlier truck has it as, or else its row's.

The entry and the file say "SAND moisture from 1042.", with the name that the earlier truck had when
you pressed. That goes for good once you edit the field, and is left off while the figure isn't
used. "Same truck" brings the figure and its remark along.

### The examples

The three examples are never logged, and neither offer a moisture nor are offered one. Editing one,
emptying its box or putting it back never touches your own truck. Nor do a line or two in its
emptied box, though if you have no truck yet, they begin your own ticket.

Three lines or more that you paste into an example are yours, whatever they say, and take the whole
box. So is other text that would start the next truck. Your open truck's own text goes back to it,
and a logged truck's goes back to that one. A whole ticket with just the open truck's number is
asked about, and other text starts the next truck.

When you leave an example by any route, even a reload or by way of another example, a ratio or a
tolerance that you typed there becomes your project's, unless the project has that one already. A
blank field counts as not typed, and nothing else carries over. Those limits also apply to your open
truck if you go straight back to it, but not to a truck that you leave, or choose from the log.

## The code

It's all in site/src. `stet prove` proves the claims, and `stet test` runs the tests, some of them
in Chromium.

| To | Files |
|-|-|
| Do the sums | units, moisture, ingredient, limits, account, allowance, verdict, bucket |
| Read the text | words, vocabulary, figures, heading, row, labeled_row, labels, remarks, additions, addition_row, further_water, plant_total, ticket |
| Apply your answers | answers, form, wetness, lines, line_rules, concerns, review |
| Decide whose ticket it is | arrival, with ticket_number and likeness |
| Carry that out | intake, correction, erasing, identity |
| Keep the log | truck, pour, log_entry |
| Offer an earlier truck's moisture | borrowing, offer |
| Save a load, and open older ones | saved_load, older_saves |
| Put it in words | show, wording, working, log_file |
| Keep the state and draw it | state/, examples, app, views/ |

A truck's `place` is its order of arrival, and its `number` is what's printed on its ticket. A
`Load` is saved as a `SavedLoad`, so a new field goes in both, and `stet check` then asks you to
vouch for the conversion. The spec functions, line_rules and the tests' plain models are written
apart from the code that they check, so don't merge them with it. The tests share sample_tickets and
the files whose names end in helpers.

The page uses Stet's look, icons, toasts and data table. It leaves extra/code_view's `CodeField`,
which has no margin for what each line was taken for, and takes the Tab key for indenting. The log's
table has its own cards on a phone, since the data table's give each figure a line. It leaves
extra/undo, which steps back through every change to one value, where an Undo here takes back one
step and keeps the project as it is now.
