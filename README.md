# Concrete Ticket Explained

A web page that reads a concrete truck's batch ticket and accounts for all of its water, including
what came in with wet sand or was added on site. It has no server, and keeps what you enter in your
browser. It's written in Stet, whose pages are experimental and have been tried mostly in Chromium.

1. Paste the ticket's text. The margin shows what each line was taken for.
2. Answer whatever is under "To confirm": unfamiliar labels, missing units and missing moisture.
3. Enter the project's highest water-cement ratio, its tolerances, and any water added on site.
4. Read the verdict and the bucket. Below them are each aggregate taken apart, each ingredient's
   departure from its target, and the sums, which you can copy or print.

"Next truck" clears the load and keeps the project's limits, labels, units and absorptions. Pasting
another ticket over the last does the same. Three made-up tickets are there to try.

    stet run --watch    # serves it at http://127.0.0.1:8080, and needs Node 22.15 or later
    stet prove          # proves the claims
    stet test           # runs the tests, some of them in Chromium
    stet release        # writes the site to site/dist

## The rules, and what's proved

**Water absorbed inside the stone never counts as free mixing water.** It's proved that an
aggregate's solid, absorbed and free parts add up to its wet weight, and that only the moisture
beyond its absorption is mixing water, to the microgram. It's also proved that the water that's
judged is the sum of the counted rows' mixing water and the water that you add, and that the
bucket's layers are those shares, stacked with no gap or overlap up to that same total. Each layer's
thickness is only tested. (moisture, account, bucket)

**Every ingredient row is counted once or shown as unrecognized.** It's proved that each entry read
from the ticket is counted once at the weights that were read, or is unrecognized, or is set aside.
An ingredient's row is only set aside if you said so, and nothing passes while one is unrecognized.
Reading the text is only tested: cutting it into entries, telling a row from a remark such as a date
or a total, and finding its label, columns and units. "Review or change" lists every entry, so that
you can check. (lines, review)

**Added water and ice are never passed over.** Once a line is found to meet the rule below, it's
proved that the load gets neither a pass nor an allowance until that line is counted, or you leave it
out for this truck. Finding those lines is only tested, as are reading their amounts, and that no
water is counted twice and no limit as water. Those tests draw many wordings and places. (lines, review)

**Missing moisture figures prevent a pass.** It's proved that a load gets neither a pass nor an
allowance while any counted sand or stone that was batched has no moisture. It's also proved that a row
has none unless a figure was printed or typed for it. The function that finds a moisture is proved to
give none until it's known to be total or free, and a total has its absorption. That the page passes
it the right answers is only tested. (wetness, lines, review)

**The remaining allowance is always rounded down to whole units.** It's proved that adding the whole
allowance keeps a load within its ratio, and that one more gallon or liter wouldn't. The ratio is
rounded up, so a load that's over never shows as at its limit. (allowance, verdict)

It's also proved that a load with nothing in doubt passes exactly when it's within its ratio and no
ingredient is off target. Which tolerance goes with which ingredient is only tested, as are reading
the fields, saving, and everything that's drawn or worded. The page tests compare the figures, lists
and drawings with answers that were worked out by hand.

## What it reads

A ticket needs a target and an actual weight on each row. The columns can be in any order, under a
line that names them, and separated by spaces, tabs, bars, semicolons or commas. A row can also name
its own figures, as in `Sand: target 900 kg, actual 905 kg, total moisture 5%, absorption 1%`. The
units are lb, gal, oz, kg, L and mL, and all amounts are taken to be for the whole load.

The test tickets are made up, in the style of common batching computers. No real plant's tickets
have been tried, and a layout that the page can't read has to be tidied in the text box.

## Added water and ice

A line is never set aside without your say if it has a figure and either

- says "added", "extra" or "additional" along with water, gallons or liters, in any spelling that the
  page knows (water, wtr, wat, H2O, gal, gl, L, lt, ltr, litre and so on), or
- gives an amount of ice, other than a total.

It's counted once or shown as unrecognized, wherever it stands and whatever else it says. Where those
words have no figure, and the next line holds only figures, the page asks about those figures. If you
leave such a line out, that's for one truck alone.

A plain limit, which begins with "Max" or "Maximum" and has one figure, asks nothing. Nor does a blank
to be filled in, a warning with no figure, or a plant's totals, trims and "to add" that don't meet
the rule.

If the amount is in doubt, the page asks:

- A line that sounds like a limit, or has two figures that could be the amount, can't be counted at
  all. Correct its text, or leave it out and enter the water under "Added on site".
- An amount beside another figure, a total of added water, and an amount that an earlier such line
  has too are confirmed on every truck. The page can't tell if you type the same water in yourself.
- An amount with no unit on its line doesn't take the table's, unless it has a target too.
- Any figure on a line with the word "ice" may be its amount, unless that's plainly a total, a
  temperature or a place such as an ice rink.

**The rule can miss** an amount that's spelled out ("thirty gallons added"), other words for adding
("topped up", "add'l"), words that are misspelled or run together, an amount in a column of another
row, and real water on a line that looks like a plain limit ("Max slump reached, water added: 30
gal"). So read the ticket too, and enter such water under "Added on site".

## What was decided where the brief is silent

- **Total or free moisture is never guessed.** Unless the ticket says which, the page asks. Total
  moisture is a percentage of the oven-dry weight, and free moisture of the surface-dry weight.
- **Stone that's drier than its absorption takes water out of the mix,** as in the usual moisture
  correction. That adds to the allowance, and the bucket shows it draining away.
- **A liquid admixture counts as water** by its whole volume, unless you enter a smaller share. Fly
  ash and slag count as cement, unless you turn that off. A gallon of water is 8.34 lb.
- **An ingredient outside its tolerance fails the load,** even with water to spare. The tolerances
  start at 1% for cement, 2% for aggregate, and 3% for water and admixtures. Each row is checked by
  itself, against its target as printed. There's no starting value for the ratio.
- **A row that repeats a label is asked about,** since a ticket pasted twice would double the
  allowance. A row with weights that you leave out is left out for that truck alone.
- **A load that can't be concrete gets no verdict:** one with no cement, with less aggregate than
  cement, or with a ratio under 0.20.
- **A plant's own totals, trims and "water to add" are set aside,** and worked out again from the rows,
  unless they meet the rule for added water.

## The code

It's all in site/src, and the files are named above where they hold a proof.

| To | Files |
|-|-|
| Do the sums | units, moisture, ingredient, limits, account, allowance, verdict, bucket |
| Read the text | words, figures, heading, row, labeled_row, labels, remarks, additions, addition_row, ticket |
| Apply your answers | answers, form, wetness, lines, review, next_truck |
| Put it in words | show, wording, working |
| Keep the state and draw it | desk, examples, app, views/ |

The page uses Stet's look, icons, toasts and data table. It leaves extra/code_view's `CodeField`,
which has no margin for what each line was taken for, and takes the Tab key for indenting.
