# Spare Parts Budget Curve

This web page helps an airline's buyer decide which spare parts to buy with a limited budget. You
enter your fleets and their parts, and it forecasts how long aircraft will wait for each part. It
then builds a shopping list one unit at a time, always buying next whichever spare prevents the most
waiting for its price. There's no server, and what you enter stays in your browser.

## Getting a shopping list

You need Stet, and Node 22.15 or later. Run this in the project's folder, and open
http://127.0.0.1:8080. Stet's pages are experimental, and this one has only been tried in Chromium.

    stet run --watch

The page opens with a made-up airline. These steps replace it with one of your own.

1. Open **Fleets and parts**, and press **Start from scratch**.
2. Press **Add a fleet**. Name it `Jets`, give it `15` aircraft that each fly `3000` hours a year,
   and press **Save fleet**.
3. For each of these two parts, press **Add a part**, fill it in, tick **Jets** and press **Save
   part**.

   | Name | Price in dollars | Spares already owned | Failures per 1,000 flight hours | Days to repair |
   |-|-|-|-|-|
   | Generator | 96000 | 0 | 0.13 | 55 |
   | Valve | 2400 | 9 | 0.95 | 40 |

4. Open **Plan**, type `120,000` as the **Budget**, and press Enter. The page says "$117,600 buys 10
   spares and cuts waiting by 68%", from 335 days a year to 108. The shopping list is under the
   curve.
5. Press **Download the list**. You get shopping-list.csv, which has these lines:

       part,quantity,price,cost
       Generator,1,96000.00,96000.00
       Valve,9,2400.00,21600.00

On Plan you can also drag the budget along the curve, and point at the curve to see which spare is
bought there. You can enter your supplier's delivery charge, and give a part a minimum or a maximum
stock. Each fleet has a slider for its importance, or *weight*, and once you've moved one you can
save the weights as a *weighting*. **Compare** shows what each weighting buys, and lets you download
the *safe order*, which is what they all agree on. On Fleets and parts you can import many parts
from CSV, or save a backup.

## What's proved, and what's only tested

The main calculations are proved, which means that they keep their rules for every input. The list
is within the budget, it takes no part above its maximum, each unit is the best buy when it's
chosen, and an order's costs add up to the cent. Each rule that must always hold, below, says how
much of it is proved. The proofs don't rule out a calculation's stopping with an error.

Everything else is only tested. That includes the chances of failure, so it isn't proved that a
forecast is right. It also includes the page around the calculations: that it passes on what you
entered, and that it shows, draws, saves and downloads the answers, and reads and writes CSV.

The forecast is compared with known values, the Poisson formula and a simulated repair shop. The
list, each fleet's share, the curve and the offer are compared with a plain model on generated
airlines, and the list with a search of every combination too. The list and the offer are also tried
under generated limits and delivery charges, and imports on generated numbers and headings. The page
tests read back the figures, lists, drawings and downloads, and one follows the steps above. Touch
is only tested with Chromium's emulation of a finger. A pen, and a touch that stops a scroll, have
no test.

## The rules

### Rules that must always hold

These are proved in full, within the bounds above.

- **Parts are bought in whole units, and the list never exceeds the budget,** with its delivery
  charge.
- **Stock that's owned is counted before anything is bought.**
- **The next unit prevents the most weighted waiting for its price,** of those that may be bought,
  and the list ends when there are none. A tie goes to the part that was entered first. A unit may
  be bought if it fits the budget along with the delivery charge, is within its part's maximum, and
  is either required by a minimum or useful. It's useful if every minimum is met and it prevents a
  real minute of waiting a year, among the fleets whose weight is above 0.
- **The list never takes a part above its maximum,** counting what's owned.
- **Weights say how much each fleet's waiting counts.** The waiting that a spare prevents is shared
  among its fleets by their flying hours, and each share is multiplied by that fleet's weight alone.
  More weight never makes a spare worth less.
- **Multiplying every weight by the same number above 0 never changes the list or its order.**
- **An order that has any spare pays the delivery charge once, and an empty one pays nothing.** That
  goes for the list, each weighting's list and the safe order. A unit's "Spent so far" is the charge
  plus the prices up to it.
- **A part is "bought under all" just when every saved weighting buys it,** and the safe order has
  the fewest that any of them buys. That order is within the budget, with its delivery.
- **A downloaded order is the list or the safe order, and its costs add up to that order's total.**
  Each part that's bought has one line, with its own quantity, price and cost. If the order pays a
  charge, it ends with a row such as `Delivery charge,,,750.50`.

These are proved apart from what each one says. *Checked* means that the page tests it at every
change and load, and that the check is proved to refuse what fails.

- **Adding a spare never increases its predicted shortage,** whatever the chances of failure are.
  Given those chances, the waiting that each spare prevents is right too. The curve's running totals
  are only tested.
- **A shared part is stocked once,** with one quantity and one forecast from all its fleets' flying.
  That no two parts have the same name is checked. Which spellings are the same is only tested.
- **Nothing else is bought while a minimum is unmet, and a budget that covers every minimum and the
  delivery meets them all,** leaving out parts that have no fleet. The warning's budget is the least
  that does, and its list of what's short is exact. That no minimum is above its maximum is checked.
- **The fleets' shares of the money add up to the cost of the spares,** to the cent and without the
  delivery charge. How much goes to each fleet, and each one's waiting, are only tested.
- **The page offers one other list, just when that's better.** It raises the minimum of the part
  that's "Next in line" to the stock which that unit makes. That's offered if the minimum is
  allowed, and its list meets every minimum, leaves less weighted waiting, and leaves at least a
  real day a year less. Finding the unit that's next in line is only tested.
- **Taking an offer gives just the list that it promised,** if nothing else has changed. It's only
  tested that nothing but your press takes an offer, and that the press sets nothing if the airline
  had changed unseen in another tab.
- **The chart's card says that a spare is on the list just when the list buys it.** Which spare is
  pointed at is only tested.
- **An edit changes only what it names.** That's proved of saving or removing a fleet, a part or a
  weighting, and of setting limits or the charge. Removing a fleet keeps its parts and the other
  fleets' weights. Matching a weighting by its name, importing and Undo are only tested.
- **A form saves only onto the part or fleet that it was opened for.** It goes by an id, and no
  edit, Undo, Redo or replacement frees one. A replacement's parts and fleets get new ids, and are
  otherwise as they were. That each form keeps its id, and that a replacement keeps its weights, are
  only tested.
- **An airline is only refused for a reason:** over 24 fleets, 500 parts or 10,000 units in repair
  at once, minimums that add up to over 10,000, a minimum above its maximum, a repeated name, a
  semicolon in a fleet's name, or damaged ids in a save. One that passes has no stray parts or
  weights for a new fleet to inherit. Adding up the units in repair, telling that ids are damaged,
  and reading a save or a backup are only tested.
- **The page never passes over a part that has no fleet without saying so.** The part's form asks
  for a fleet just when none that's ticked is still there, so it never saves a part without one. The
  warning is only tested.
- **The page never drops data that it couldn't read without your saying so.** That's only discarded
  after a yes, and nothing else writes to the browser's storage but the airline's saves. That a save
  sets the data aside, that you can download it, and that a discard takes no more are only tested.

These are only tested.

- **The page never replaces your own airline without your saying so.**
- **An import takes each number as it was meant, or takes nothing.**
- **An import never passes over a column that has a heading without saying so.**
- **Scrolling changes nothing, and a press does only what the button under it says.**

### The forecast

- A failed unit is swapped for a spare and sent for repair. The number in repair follows a Poisson
  distribution, and an aircraft waits for each one beyond the stock. "Days of waiting" adds that up
  over a year, so an aircraft that waits for two parts counts twice.
- A failure rate is per 1,000 hours flown by an aircraft, for all the units that are fitted to it.
- Spares owned include any that are away for repair. Money is in dollars.

### The list and the weights

- When the best buy doesn't fit, the list goes on with the best that does, and marks those as
  top-ups, even if they're required. The chart shows the unit that didn't fit as "Next in line".
- With no stock limits, no list prevents more weighted waiting for the money that's spent before the
  first top-up. The whole list falls short of the best by less than "Next in line" would prevent.
  Both comparisons leave out spares that prevent under a minute.
- A useful spare is bought at any price that fits. A large budget may not all be spent, since a
  spare that would prevent under a minute isn't useful.
- Weights are whole numbers from 0 to 10. They choose the parts, but the curve shows real days. A
  new fleet has a weight of 1, in the weightings that were saved earlier too.
- A shared part's cost is divided by flying hours, as its waiting is. A weight doesn't put a fleet
  ahead in the queue for a spare.

### Stock limits

- A part may have a minimum, a maximum, both or neither, which you set on Plan or in its form. Each
  counts what's owned plus what's bought, and is a whole number from 0 to 1,000,000, or blank for
  none. Every weighting obeys the same limits.
- The cap of 10,000 counts every minimum in full, even if it's owned already or its part has no
  fleet.
- The units that bring a part up to its minimum are required, even at a weight of 0 or when they
  prevent under a minute. If the budget can't cover them all, Plan and Compare warn, with the budget
  that would, and Plan says which parts are short and by how many.
- A maximum of 0 leaves a part out. Owning more than the maximum is allowed.
- While any part has a limit, the table of parts has columns for them, and Plan gives the days that
  the same budget and weights would leave with none.

### The delivery charge

- It's from $0 to $1,000,000, written as in the budget's box, and blank means $0. It's $0 in the
  example and after "Clear everything".
- The spares get what's left of the budget after the charge, and are still ranked by their own
  prices. If that's too little for any spare, nothing is bought or charged.
- Every total includes it: the headline and what's left over, "Spent so far", the curve's money and
  the costs on Compare. So does every budget that the page names, and the list with no limits and
  the offer pay it too. It prevents no waiting, so the curve is level across it, and the first tile
  comes after it.

### Names, and parts that have no fleet

- Capitals, spacing and unseen characters don't make a different name. Saved parts or fleets whose
  names differ only in spacing or unseen characters are numbered as they're loaded, as in "Fuel pump
  (2)", and have a stock each until you merge them.
- A part that has no fleet is never bought, and its waiting and its minimum are ignored. Plan and
  Compare say so under their headlines, and name up to six such parts, or else count them. They
  aren't in "Not on the list".
- If no part has a fleet, that's Plan's reason for buying nothing, and it shows no curve and no
  days.

### Forms

- In the part's form and the fleet's, a message goes under the field that it's about. One that's
  about no single field goes at the form's end. In Plan's form for limits, a minimum that's above
  its maximum or over the cap is refused at the end too.
- An open form follows a change that's made elsewhere, as in another tab. Its next Save stops to
  show that, and asks about any field that both changed.
- A form stays with its part or fleet through a new name, Undo or Redo, in any tab. If that has
  gone, saving adds it again, unless its name is now taken. A part comes back with those of its
  fleets that are still there.

### Saving, Undo and replacing the airline

- Every change is saved in the browser and goes in backups. An older save or backup opens with no
  stock limits and a charge of $0.
- The last 100 changes can be undone, each as one step. A change in another tab clears this tab's
  steps.
- "Load the example", "Clear everything" and "Open a backup" ask first. The question counts the
  fleets, parts and weightings that would go, and can save a backup. Enter alone cancels, and going
  on is one step of Undo.
- Nothing asks if the file is refused, if the airline is empty, or if it's still the example.
  Changing a fleet, a part or a stock limit makes the example your own, but a budget, a charge or a
  weighting doesn't.
- Replacing the airline makes every part and fleet a new one, even if it has the same name. So an
  open form's part or fleet has gone, until that's undone. Opening just what's there replaces
  nothing.
- Saved data that can't be read is kept for you to download, exactly as it was, through changes and
  reloads. Discarding it asks first, and can't be undone. Each such text has its own warning.

### Importing and exporting

- A sheet's columns are "part", "price", "failures per 1000 hours", "days to repair", "owned" and
  "fleets". "Export parts" adds "minimum stock" and "maximum stock". Neither an import nor an export
  touches the delivery charge.
- An import is all or nothing, and a refusal of a cell gives its line and column. If the minimums
  add up to too many, that's the first row whose rise takes them over.
- A row updates the part that has its name. Its fleets have to exist already, and can only be left
  blank for a part that's new or has none.
- A blank cell clears a stock limit, and a sheet without that column leaves it alone. The headings
  "minimum" and "maximum" do as well, in any capitals, but a sheet that has both for one limit is
  refused.
- Any other column is ignored. The message names up to five that have a heading, and counts the
  rest.
- A price may have a leading $, and commas between thousands, but no k or M. Days, stock and limits
  can't have commas. 5E-05 is taken, but 1.2E+03 isn't, since a spreadsheet drops digits to write
  that.
- A rate is rounded to four places, with a half going up, and is refused if that would make it zero
  when it wasn't.
- With semicolons between the columns, a number can't have a comma or look like 1.200, since either
  could mean two things. So a rate of 1.125 has to be written 1.1250. With commas or tabs between
  them, a point is always a decimal point.
- In a download, a name such as 007 or 3-4 has a ' before it, so that a spreadsheet doesn't turn it
  into a number or a date. An import takes that off again. A code such as MAR12 isn't marked.

### Touch and small screens

- A swipe up or down only scrolls, wherever it starts, and a touch that stops a scroll sets nothing.
  A finger moves the budget only by dragging the handle sideways, and sets a weight by dragging or
  tapping its slider. A pen counts as a finger.
- The offer and the minimums' warning stay in view over the chart, which never covers them or takes
  a press on them.

## The page's limits

- **It doesn't search for the best combination,** which can be far better, even when nothing is
  offered. With $96,000 in the steps above, the first valve is the best buy, and then the generator
  doesn't fit. So the list is 9 valves, which leave 322 days, and the page offers the generator
  alone, which leaves 121 days.
- **The forecast is a long-run average,** for one store and steady flying. Every part grounds an
  aircraft alike, and has one failure rate for all its fleets.
- **Waiting isn't limited by the number of aircraft.** One aircraft with 5 of a part in repair and
  no spares waits about 1,800 days a year, which overstates a small fleet that's badly short.
- **An order can't be marked as received,** and there are no pack sizes or tax.
- **The safe order sets nothing aside for a second delivery.** Ordering the rest later pays the
  charge again, which can take the two orders over the budget.
- **A double click on "Set that minimum" is two presses.** In a short window, the second can take
  the next offer, or land on the chart and move the budget.
- **A sheet is refused if two columns have the same heading,** even one that would be ignored. So is
  any file over 2,000,000 bytes.
- **Fleet colors repeat after eight.**
- **A half-filled form and the steps of Undo don't outlast a reload.** A browser that's killed can
  also lose its last minute of saves.
- **Ids can repeat** if the browser's storage is erased or damaged, or a tab still has an older
  version of the page.
- **The largest airline is slow.** With 24 fleets, 500 parts and 10,000 units in repair, a change
  took up to 0.6 seconds. Compare makes a plan for each weighting, and those have no limit. With 20
  of them at that size, a change there took about 4 seconds in a test build.

## The code

    stet prove      # proves the claims
    stet test       # runs the tests, some of which need Chromium
    stet release    # writes the site to site/dist

It's all in site/src, with each file's tests and styles beside it, and each claim beside its code.

| Files | What they do |
|-|-|
| airline, money, names, example | The records that the buyer enters, and the made-up airline |
| airline_check, refusal | Whether an airline is fit to plan for, and the words for why it isn't |
| airline_edits, airline_ids, airline_reading | Changing an airline, giving out its ids, and reading a save |
| poisson, shortage, forecast | From failures to waiting |
| shopping, plan, curve | The shopping list, each fleet's share, and the waiting after each unit |
| minimums, better_list | What the minimums cost and lack, and the list that's offered |
| agreement, comparison | What the saved weightings agree on |
| order, sheets | An order's lines, and writing orders and parts as CSV |
| columns, cells, importing | A sheet's headings, its numbers, and reading its parts |
| proportions, totals | The proofs about multiplying weights, and that a download adds up |
| workbook, unread | The saved airline, and saved data that couldn't be read |
| history | Making a change as a step of Undo |
| commands, replacing, transfers | What the buyer can do, asking before a replacement, and files |
| planning | The forecasts, list and curves that follow from the workbook |
| show, drawing | Figures as text, and the curve as SVG paths |
| forms, slider | What the forms share, and telling a finger's drag or tap from a swipe |
| app, and the rest | The views |

A view reads workbook and planning, and changes the airline through commands or replacing. The top
of workbook.stet says when a new command has to look for another tab's save. The spec functions, and
the tests' plain models, look like the code that they check. Keep them apart from it, so that one
slip can't change both.

The tests share samples.tests, which has small airlines to work out by hand, sketches.tests, which
has generated ones and the plain model, and pages.tests, which has the steps of a page test. A test
file with no code beside it is named for what it checks. At the project's top, saved/ records the
saved format, and proofs/found saves the prover a few long searches.

The page uses Stet's look, data_table, undo, uploads, icons, dialog, toasts, tabs, tooltips,
combobox and shortcuts. It leaves these parts, which might have fitted:

- **combobox's MultiSelect,** since a part's few fleets are quicker to tick when they're all in
  view.
- **data_table's grid,** since it can't edit a list such as a part's fleets, and the form has room
  for a forecast. On Plan, a form lets both of a part's limits change in one step.
- **menus,** since there's room to show every command as a button.
- **gestures,** since it takes every touch, to pan and zoom, where a slider has to leave a swipe up
  or down to the browser.
- **zoomable,** since it pans and magnifies a picture, where the chart has to redraw one axis, and a
  drag on it moves the budget. Its buttons sit in the bottom corner, on the curve's tail.
