# Concrete Ticket Explained

A web page that reads a concrete truck's batch ticket and accounts for all of its water, including
what came in with wet sand or was added on site. It has no server, and keeps what you enter in your
browser. It's written in Stet, whose pages are experimental and have been tried mostly in Chromium.

1. Paste the ticket's text. The margin shows what each line was taken for.
2. Answer whatever is under "To confirm": unfamiliar labels, missing units, missing moisture, unlikely
   dryness, and a plant's total that's higher than the rows. One tap takes a missing moisture from an
   earlier truck.
3. Enter the project's highest water-cement ratio, its tolerances, and any water added on site.
4. Read the verdict and the bucket. Below them are each aggregate taken apart, each ingredient's
   departure from its target, and the sums, which you can copy or print.
5. Accept or reject the truck. The pour log, at the foot of the page, lists every truck. Choose one to
   go back to it, and download or print the log to hand it in.

"Next truck" leaves the truck in the log, empties the box and keeps the project's limits, labels, units
and absorptions. Pasting another ticket over the last does the same, or asks whether it's the same
truck, as "The next truck" below explains. Three made-up tickets are there to try.

    stet run --watch    # serves it at http://127.0.0.1:8080, and needs Node 22.15 or later
    stet prove          # proves the claims
    stet test           # runs the tests, some of them in Chromium
    stet release        # writes the site to site/dist

## What the owner has decided

1. **A plant's own total is compared with the rows,** and asked about if it's more than 3% higher.
   Lower totals, design figures, trims and printed ratios ask nothing.
2. **The rule for added water stands,** with the limits under "Added water and ice". So "Thirty
   gallons added", "Water added: lO gal" and "Max slump reached, water added: 30 gal" ask nothing.
3. **Unlikely dryness is confirmed** for each truck.
4. **Plain "Slag" may be an aggregate,** so it's asked about once for the project, like an unfamiliar
   label. "Slag cement", "GGBFS" and "GGBS" are familiar.
5. **Limits that you type into an example become your project's,** unless it has them already.
6. **An emptied box waits for the next text** before it leaves the truck, with its typed water and answers.

## The rules, and what's proved

The proofs begin with what was read from the ticket and with your answers, and end with the verdict,
the sums and the bucket's layers. A sum that's too large to hold stops with an error. Three jobs that
the rules rest on are **only tested:**

- **Reading the ticket.** A row, a moisture, a total or added water that's missed or misread can let a
  wet load pass. "What it reads", "Added water and ice" and "A second amount on a line" say what can be
  missed.
- **Telling the next truck from a correction.** A ticket that's taken for a correction replaces the last
  truck in the log, and gets its water, its answers and your decision. A whole ticket that you paste is
  asked about, but one that's typed, or pasted a line at a time, may not be.
- **Showing and saving** the answers, on the page and in the file.

**Water absorbed inside the stone never counts as free mixing water.** It's proved, to the microgram,
that an aggregate's dry, absorbed and free parts add up to its wet weight, and that only the moisture
beyond its absorption is mixing water. The absorbed total is the sum of the absorbed parts alone. The
water that's judged is the sum of the counted rows' mixing water and the water that you typed. The
bucket's layers are those shares, with no gap or overlap, each as thick as its source's water less
what dry stone draws from it. (moisture, account, bucket, review)

**Every ingredient row is counted once or shown as unrecognized.** It's proved that each line is counted
once, or is unrecognized, or is set aside, and that nothing passes while one is unrecognized. What was
read as an ingredient's row is only set aside if you said so, and if a figure was found on it that could
be a weight, you said so of this truck. A counted row has the weights that were read. Its unit was read
or chosen by you, except that a solid with no unit takes pounds or kilograms if all the other rows
agree. Its kind is the one that you chose, or that of a familiar label. No two lines of a ticket share a
choice. (line_rules, lines, review)

It's proved that an ordinary row, with a familiar label, a target and a unit, is counted unasked, and
that these aren't:

- One that repeats a label.
- A second row of cement, or sand, stone or ash of the same kind and weight as an earlier row.
- Cement, ash or slag that has a moisture or an absorption.
- Cement, ash, slag, sand or stone that's given by volume.
- One on which a second amount of water or ice was found. No answer gets that counted.

**Added water and ice, once found, are never passed over.** It's proved that the load gets neither a
pass nor an allowance until such a line is counted, or you leave it out for this truck. Leaving it out
changes nothing for later trucks. A line that repeats an earlier one's amount isn't counted unasked.
(line_rules, lines, review)

**Missing moisture figures prevent a pass.** It's proved that a load gets neither a pass nor an
allowance while any counted sand or stone that was batched has no moisture. A row's moisture and
absorption are the figures that were read or typed for it, and are taken as total or free only as the
ticket or you said. The absorption may be one that you typed for that label on an earlier truck.
(wetness, line_rules, review)

**A higher total or unlikely dryness prevents a pass until you confirm it.** It's proved that the load
gets neither a pass nor an allowance while a total that was read is more than 3% above the rows, or a
counted sand or stone is too dry (see "Unlikely dryness"), unless you confirmed that line at those very
figures. With nothing confirmed, there's no allowance unless every batched sand brings some free water.
That confirming changes no sum is only tested. (concerns, review)

**The remaining allowance is always rounded down to whole units.** It's proved that adding the whole
allowance keeps a load within its ratio, and that one more gallon or liter wouldn't. An excess and
the ratio are rounded up, so a load that's over never shows as at its limit. (allowance, review)

**The verdict follows your limits.** It's proved that a load gets a verdict exactly when no question
is open, its fields and moistures are complete, and it could be concrete. It then passes exactly when
it's within its ratio and no ingredient is outside its own tolerance. The ratio, the tolerances, the
admixtures' share of water and whether fly ash counts are those that you entered. (form, limits, review)

**Nothing that you do to one truck changes another.** It's proved that opening or removing a truck, or
starting the next, leaves the rest of the log exactly as it was. The truck that you leave keeps its
typed water, its limits and its labels, and the next starts with no typed water. One that you go back
to is just as the log has it. (pour)

**Pasting the next ticket never replaces a truck unasked.** It's proved that a paste that was found to
be a whole ticket is never taken for a correction, unless it, or the box with it, is a text that the
open truck has had, apart from spacing. When the page asks, the other trucks in the log are untouched.
(arrival)

Telling a whole ticket, and that every paste reaches that rule, are only tested. So is that the truck
you leave keeps the right **ticket text** and your other answers. So are "Same truck", Undo, and which
trucks a changed limit reaches. One fault is known: Ctrl+Z in the box, just after you choose a logged
truck, can join another truck's text to it (REVIEWS.md).

**A log entry gives its truck's own verdict.** It's proved that an entry has the verdict, limit and
allowance that were worked out for it. One that can't pass yet has no ratio or allowance, and none is
within limits at a ratio over its limit. It's flagged exactly when it's accepted and isn't within
limits. The open truck is listed once, and the entries are in order. The summary's counts add up to the
number of entries, and its ratio is the highest shown. A truck gets no pass or allowance while the page
is asking whether it's a logged one. (log_entry, review)

An entry's exact ratio, its water added on site, its remarks and each of the summary's counts are only
tested. So are keeping the entry up to date, and finding a logged truck by its text or number.

**No moisture comes from another truck unless you take it.** It's proved that the next truck starts
with no typed or taken moisture. A row is only offered one while its field is blank. The offer was
printed or filled in on an earlier truck's counted sand or stone, with the same label and the same kind
of moisture. It comes from the latest truck that offers a figure in range for the row. Filling a field
changes nothing of the open truck but that figure and the record of where it's from. (pour, answers,
borrowing, offer)

**A taken moisture is only ever used as the kind that it was.** It's proved that a figure that's
recorded as taken isn't used for a row, or offered on, as any kind but the recorded one. (wetness,
borrowing)

It's only tested that all of a truck's usable figures are found, that only the button takes one, that it
fills in the figure that it shows and records its kind, and that pressing it changes no other truck.

### What's only tested

| | Tested on |
|-|-|
| Finding a row's label, columns and units | Tables drawn with their columns in any order, nine kinds of spacing, blank cells, unknown columns and two rows on a line, and every unit in each place that a line can name it |
| Telling a row from a remark | Drawn rows, with misleading words and garbled weights, and drawn paperwork and small print, anywhere in a ticket |
| Telling a row that you leave out from an address, and mentioning it in the verdict | Drawn rows that can't be read, and a list of addresses, phone numbers and dates |
| Finding added, drum and site water and ice, and counting no limit as water and no water twice | Drawn wordings, places and columns |
| Finding a second amount on a line, and not taking the plant's workings for one | Drawn columns, lists and spacings, and the owner's cases |
| Finding a plant's total, and its unit | Drawn wordings, units and places, on both sides of the 3% |
| Reading a number, and what a unit's spelling or a familiar label means | Drawn numbers, and a list of the spellings and names |
| Telling the next truck from a correction, on which "for this truck" rests | Drawn pairs of tickets, with numbers that are plain, misread or missing, pasted over, beside or inside the last or what's left of it, and a keystroke anywhere |
| Keeping a correction when its ticket is erased | Drawn pairs of corrections, eleven ways of erasing, and the owner's case |
| Confirming and its lapsing, and carrying limits out of an example | Page tests of the owner's cases, and seven routes out of an example |
| The log as a whole, its file, Undo, and that a decision changes no verdict | Drawn days of work on the page against a plain list of trucks, the owner's cases, two tabs, full storage and 200 trucks |
| Taking an earlier truck's moisture, and its remark | Drawn days of missing moistures against a plain list of trucks, the owner's cases, two tabs, a phone and paper |
| Saving, and everything that's drawn or worded | Page tests, against answers that were worked out by hand, and the bucket's geometry read back |

"Review or change" lists every line of the ticket, so that you can check the reading.

## What it reads

A ticket needs a target and an actual weight on each row. The columns can be in any order, under a
line that names them, and separated by spaces, tabs, bars, semicolons or commas. A row can also name
its own figures, as in `Sand: target 900 kg, actual 905 kg, total moisture 5%, absorption 1%`. The
units are lb, gal, oz, kg, L and mL, and all amounts are taken to be for the whole load.

A heading's unit is used if it names just one, and only for a row that has a target and names no
other. A weight such as "1.050" could be a thousand and fifty, so cement, aggregate or plant water
that's written so has to be retyped.

A word or a sign that's one space before the name of a moisture or an absorption may head a column of
its own, as in "% Free Moist" or "Temp Total Moist". Under such a heading, a moisture or an absorption
is only read if some of it stands under its own name, and is otherwise asked for. So it's always asked
for if the columns don't line up, as in text with single spaces.

The test tickets are made up, in the style of common batching computers. No real plant's tickets
have been tried, and a layout that the page can't read has to be tidied in the text box.

**It can miss or misread** these rows, so check the margin against the ticket:

- One with a single amount, on a line that begins as a total, a design figure, a trim or a limit does
  ("Net water 200 gal"). Those are taken for the plant's own sums. So is such a line if its two
  weights are in different units, or follow a colon and can't be read.
- One with no unit that stands above the heading, unless it's plainly water, or has an ingredient's
  name and two weights.
- One with no unit, a cryptic label that has a word such as "mix" or "trim", and a garbled weight.
- One with a blank cell and no units, if the spacing doesn't show which cell that is.
- One with a blank moisture or absorption, if a figure from the column before reaches under its name,
  or if a lone "%" heads a column one space after it. In single spaces, a "%" that follows a variance
  or another percentage is never taken for a column.
- One with a cryptic label, no moisture and a weight such as "1.050".

## The next truck

**A whole ticket** is any text of three lines or more, not counting blank ones, that has an ingredient's
row. If you paste or drop one while a truck is open, and it isn't that truck's text, it's never taken
for a correction unasked. It starts the next truck if it takes the whole box and has another plain
number, or by the next paragraph's rule. Otherwise the page asks whether it's the same truck or another,
as under "Going back". That goes for the open truck's own number, for an emptied box, and for a ticket
that's pasted beside the last. Until you say, the last truck stays in the log as it was. Once two
tickets share the box, erase the old one, or paste the new one over both. Dropped text, and text from a
phone keyboard's clipboard, are taken for pastes, though neither has been tried.

**A ticket's number can be misread.** In `DELIVERY TICKET  1200 Quarry Road` it's taken to be 1200, so
every truck has that name, and each is asked about. A reprint whose number is read as another's gets a
new entry and its whole allowance.

Any edit starts the next truck, with a notice and an Undo, if it replaces two lines or more, or swaps
the number after the word "Ticket" for another of the same length. But it never does if the ticket keeps
a plain number of three digits or more, straight after that word. Pasting a ticket with another plain
number over what's left of a partly erased one starts the next truck too. Any other typing, or paste of
a figure or a line, is a correction, and it's proved that a correction keeps the water that you typed.
(next_truck)

It's also proved that emptying the box starts no truck, and keeps your typed water and answers. The
rest of this section is only tested.

If the next text in an emptied box is the same as before the erasing, that's a correction, however long
you waited and after a reload. A whole ticket with just the same plain number, or without a correction
that you made inside it, is asked about. Any other text, even one letter, starts the next truck. Until
then the last truck is still open, so water or a limit that you type meanwhile is that truck's. "Next
truck" always leaves it.

A box that has lost every ingredient row, as when you type a word over the ticket, waits in the same
way for the next text that has a row. That starts the next truck unless it's the same ticket, or is
retyped key by key where neither has a plain number.

Emptying an example's box never touches your own truck, and nor does putting the example back or typing
into that box. If you have no truck yet, what you type there is your own ticket. A ticket that you paste
into an example is yours, and starts the next truck unless it's the same ticket that you had. If just
its number is, the page asks.

The typed water is in the unit that's shown beside it. That follows the ticket's first weight, so
check it if you change the ticket's units.

When a correction adds or removes several lines at once, your answers about lines that have gone or
doubled are dropped, and assumed columns and a higher total are asked about again. Erasing keeps
them, except about a doubled line that has lost a copy.

The page can't tell a ticket with no plain number that's retyped over the last key by key, or any ticket
that's pasted over it a line or two at a time. **Press "Next truck" for these,** since a ticket that's
taken for a correction takes the last truck's place in the log.

## The pour log

**What's logged.** Each of your trucks, in order of arrival, from its first ingredient row on. An
entry is worked out from the truck's own ticket and answers, as the verdict is. It's named by its
plain ticket number, or else by its place in the order of arrival, such as "Load 3", which no removal
changes or passes on. Its water added on site is what you typed and what the ticket's counted lines
add, without the drum's. Examples, and text with no ingredient row, are never logged.

**Erasing a ticket** loses no entry, and choosing the entry brings the ticket back, with your
corrections and your answers about its lines. Typing over part of a line is always a correction.
Deletions that go on from one place, as when you hold Backspace, are one run. The log has the latest
text that could be concrete, of the box's own and those that a run began with. So deleting a digit or a
stray line counts as a correction, and deleting half the ticket doesn't, however you then leave the
truck.

A run ends when you delete somewhere else, delete half of what's left at once, go from whole lines to
single keys, or enter anything else for the truck, apart from a note. **So a deletion at the very spot
where you go straight on erasing is taken for part of the erasing.** And if you stop while what's left
could still be concrete, that's a correction, even if a line of added water has gone.

**Each truck keeps what it was judged by.** A limit or a project's answer that you change applies to
the open truck and to trucks yet to come. So does "New project", so press "Next truck" first to leave
the last truck as it is. If the open truck's limits aren't the project's, the page says so and offers
them. Taking them changes its ratio, its tolerances, the admixtures' share of water and whether fly
ash counts, and keeps its labels, units and absorptions.

**Going back.** Choose an entry, or paste its truck's text. If only the plain number matches, the page
asks whether it's that truck or another, and gives no pass or allowance until you say. Meanwhile the
ticket is listed as "Can't pass yet", so it isn't lost if you go to another truck. Water that you type
before pasting, or while the page is asking, is added to the logged truck's. The limits of this matching:

- Text matches if only its spacing differs from the ticket as it now stands, with your corrections.
  If several trucks have that text, the open one stays open, or else the latest opens.
- **A logged ticket with no plain number matches only by its text.** If you've corrected it, or it's
  reprinted with any change, it gets a new entry and its whole allowance. Choose its entry instead.
- Two trucks with the very same text are taken for one. Press "It's another truck" in the notice.
- A logged truck's whole text opens it even where it would have been a correction, if you paste it in
  place of the box's text. A keystroke that happens to give that text doesn't.
- A number that you correct into another logged truck's asks too.
- A truck that you've removed, or one from an earlier pour, isn't matched.

**Your decision and note** change no verdict. An accepted truck that isn't within limits, which
includes one that can't pass yet, is flagged wherever it's listed.

**Handing it in.** "Download log" gives a CSV file with a row for each truck, in the page's words and
each truck's own units. A `'` goes before a note, a remark or a ticket number that a spreadsheet would run or
change. Printing includes the log.

**Clearing.** Only "Remove" and "New pour" drop entries, apart from Undo itself and "Same truck". An
Undo is offered for ten seconds, and ends sooner if it would take back other work: when you go to
another truck, clear anything else or change anything in another tab, or when a new truck comes after
a removal or a new pour. The Undo for "New project" ends when you leave the open truck.

The log is kept in this browser, which has room for a few thousand ordinary tickets. If it can't save,
the page says so, and tries again at your next change. Every ticket is read again as the page opens,
which takes under a second for 200 ordinary ones on a laptop, and far longer if they have hundreds of
lines each.

## An earlier truck's moisture

**What's offered.** Where the page asks for a sand's or stone's moisture and the field is blank, a
button beside it, such as "Use 6% from 1042", offers that of the row with the same label, ignoring
capitals. It comes from the latest earlier truck in the log that has a usable one, printed or typed.
"Earlier" is in order of arrival. With nothing to offer, there's no button. Examples offer nothing
and are offered nothing, and the button isn't printed.

A truck whose figure isn't usable is passed over for the one before it. To be usable:

- **It's the same kind of moisture, total or free, on both trucks.** A free moisture that was taken for
  a total one would add to the allowance, and nothing is converted. So if a ticket doesn't say which
  it gives, there's no button for it, or from it, until you've said.
- Its row is counted as sand or stone, and has a label. If it was read from assumed columns, you've
  confirmed them.
- It's in range for both rows. Its own truck needn't pass, or have an absorption.

If a truck has several such rows with one label, the wettest is offered, which leaves the least water.

**Pressing it** fills that field on the open truck, and does nothing else. No moisture is taken from
another truck unless you press it. The figure is then this truck's own, like one that you typed: you
can change or erase it, it's saved, unlikely dryness is asked about, and later trucks are offered it.
Nothing that you do to the earlier truck changes it.

**It stays the kind that it was.** If the row's moisture changes between total and free, by your answer
or in the ticket's text, the field is blank and the moisture is missing. The figure comes back if the
kind does, unless you've filled the field since. A figure that you type is of whichever kind the row is.
One that was saved before kinds were recorded gets the kind that its earlier truck has it as, or else
its row's.

**The record.** The truck's entry, and its row in the file, say "SAND moisture from 1042.", with the
name that the earlier truck had when you pressed. That goes for good once you edit the field, even back
to the same figure. It's also left off while the figure isn't used, as when the row is left out, or its
text or its kind of moisture is changed. "Same truck" brings the figure and its remark along.

## The examples

When you leave an example for your own ticket, by any route, a ratio or a tolerance that you typed
there becomes your project's, unless you had already typed that one for your project. That includes a
reload, and going by way of another example. A blank field counts as not typed. An example's own
figures, its labels, any water, the admixtures' share of water and whether fly ash counts never carry
over. It's proved that taking up the typed limits replaces none of yours and changes nothing else.
(examples) They also apply to your open truck if you go straight back to it, but to no truck that you
leave, or choose from the log.

## Added water and ice

A line is never set aside without your say if it has a figure and either

- says "added", "extra" or "additional" along with water, gallons or liters, in any spelling that the
  page knows (water, wtr, wat, H2O, gal, gl, L, lt, ltr, litre and so on), or
- gives an amount of ice, other than a total.

It's counted once or shown as unrecognized, wherever it stands and whatever else it says. Where those
words have no figure, and the next line holds only figures, the page asks about those figures. It
also asks about an amount after "Actual" or "Actual water" on that next line, which would otherwise
be taken for the plant's total. If you leave such a line out, that's for one truck alone.

A plain limit, which begins with "Max" or "Maximum" and has one figure, asks nothing. Nor does a blank
to be filled in, a warning with no figure, or a plant's totals, trims and "to add" that don't meet
the rule.

If the amount is in doubt, the page asks:

- A line that sounds like a limit, or has two figures that could be the amount, can't be counted at
  all. Correct its text, or leave it out and enter the water under "Added on site".
- An amount beside another figure, a total of added water, and an amount that an earlier such line
  has too are confirmed on every truck. The page can't tell if you type the same water in yourself.
- An amount with no unit on its line doesn't take the table's, unless it has a target too.
- Any figure on a line with the word "ice" may be its amount, unless that's plainly a total, a
  temperature or a place such as an ice rink.

Beyond that rule, any amount in gallons or liters is counted or asked about, unless the words that
open its line tell of a total, a setting or a limit. Water in the drum or from the site isn't counted
if another figure on its line could be its amount, and figures under its name are asked about.

**The page can miss** an amount that's spelled out or has no digit left ("thirty gallons added"), one
with no unit beside other words for adding ("topped up at job: 30"), one that shares the line below
its name with a word ("30  JS"), and real water on a line that looks like a plain limit. So read the
ticket too, and enter such water under "Added on site".

## A second amount on a line

A line with a second amount of water or ice can't be counted. Give that amount its own line in the text,
or leave the line out and enter all of its water yourself.

**The rule is that such an amount asks, unless the layout shows it to be a target or the plant's own
working.** On a row of water or ice, that goes for any figure above zero that isn't a percentage. On
other rows it goes for gallons and liters, and for what's in a column of added water or ice.

- **Workings** stand in a column that's named as one, such as "Design", "Actual Wat", "Free water",
  "Trim", "Temp" or "Bin". Under plain "Water" or "Gallons", a row of water can only repeat its weight.
  A variance with a unit has to be the row's departure, give or take one. A figure whose column can't be
  told has to be the variance, or else suit a column of workings, with no unknown column that it could
  be in. The row's weight in another unit counts as a working there.
- **Two figures are a target and an actual weight** on an ordinary row, or if the line names them so. On
  a line of added, site or drum water, or one with a colon, they have to be set out as the table is.
  That's under its columns, or within 10% of each other where one or two spaces part all its cells. With
  a plus sign, or a colon after added, site or drum water, they never are.

**Its limit** is that the layout is believed. Two additions that stand where a target and an actual
would are counted as the second alone, as in `SITE WATER  15 gal  15 gal` or `ICE  125 lb  125 lb`. So
is real water in a column of workings, or after "Trim", "Design" or a limit's words, passed over. And a
harmless figure under a name that the page doesn't know asks on every truck.

## The plant's own total

A stated total is an amount, on a line that's set aside, straight after "Total water" or "Actual
water", or after "Actual" if it's in gallons or liters. If one is more than 3% above the mixing water
of the counted rows, without the water that you typed, the page shows both amounts and asks. Correct
the ticket, or go by the rows for this truck. A stated total is never counted as water. Lower totals,
design figures (even "Design total water"), trims and printed ratios ask nothing.

A total with no unit is taken in gallons or liters, or in pounds if that would be 1,000 gallons or
more. One such as "1.200 L" is taken for twelve hundred. A line that could also be a row, such as a
lone "Actual 298 gal", is first asked about as one, and is compared once you leave it out.

**The page can miss** a total that's garbled, has a space between its thousands, or stands on the line
below its name.

## Unlikely dryness

Dry aggregate adds to the allowance, so you're asked to confirm these figures, printed or typed:

- Batched sand that has no free water.
- Batched stone whose total moisture is more than 2 points below its absorption, or whose free
  moisture is below -2%.

Confirming them, or going by the rows, changes no sum. It's for one truck, survives a reload, and lapses
when its line's text changes, or a figure that you typed for that line, or, for a total, the rows'
water. An edit that only erases some of the ticket suspends it, so what you cut and put straight back is
still confirmed.

## What was decided where the brief is silent

- **Total or free moisture is never guessed.** Unless the ticket says which, the page asks. Total
  moisture is a percentage of the oven-dry weight, and free moisture of the surface-dry weight.
- **Stone that's drier than its absorption takes water out of the mix,** as in the usual moisture
  correction. That adds to the allowance, and the bucket shows it draining away. It's proved
  that a free moisture is never used if it's further below zero than the stone's known absorption.
  That's drier than oven-dry, so it counts as missing. With no absorption, the floor is -10%.
- **A liquid admixture counts as water** by its whole volume, unless you enter a smaller share. Fly
  ash and slag count as cement, unless you turn that off. A gallon of water is 8.34 lb.
- **Slag of grade 80, 100 or 120 isn't plain slag.** Those are a cement's grades, so it's familiar.
- **An ingredient outside its tolerance fails the load,** even with water to spare. The tolerances
  start at 1% for cement, 2% for aggregate, and 3% for water and admixtures. Each row is checked by
  itself, against its target as printed. There's no starting value for the ratio.
- **A row that repeats a label is asked about,** since a ticket pasted twice would double the allowance.
  So is a second row of cement under any label.
- **A row that you leave out is left out for that truck alone,** even if it can't be read, and the
  verdict and the entry say so. A line is only remembered for later trucks if it names no ingredient,
  and all of its figures are plainly part of an address, a phone number, a date or a time.
- **A load that can't be concrete gets no verdict:** one with no cement, with less aggregate than
  cement, or with a ratio under 0.20.
- **A plant's own totals, trims and "water to add" are set aside,** and worked out again from the rows,
  unless they meet the rule for added water. A higher total is asked about, as above.

## The code

It's all in site/src, and the files are named above where they hold a proof.

| To | Files |
|-|-|
| Do the sums | units, moisture, ingredient, limits, account, allowance, verdict, bucket |
| Read the text | words, figures, heading, row, labeled_row, labels, remarks, additions, addition_row, further_water, plant_total, ticket |
| Apply your answers | answers, form, wetness, lines, line_rules, concerns, review, next_truck, erasing |
| Keep the log | truck, pour, arrival, log_entry |
| Offer an earlier truck's moisture | borrowing, offer |
| Put it in words | show, wording, working, log_file |
| Keep the state and draw it | desk, examples, app, views/ |

The page uses Stet's look, icons, toasts and data table. It leaves extra/code_view's `CodeField`,
which has no margin for what each line was taken for, and takes the Tab key for indenting. The log's
table has its own cards on a phone, since the data table's give each figure a line. It leaves
extra/undo, which steps back through every change to one value, where an Undo here takes back one
step and keeps the project as it is now.
