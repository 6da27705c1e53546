# Spare Parts Budget Curve

A web page that divides an airline's spares budget among its fleets. It builds a shopping list one
unit at a time, always buying next whichever part prevents the most waiting for its price. There's
no server, and what you enter stays in your browser.

It's written in Stet, whose pages are experimental. It has only been tried in Chromium.

    stet run --watch    # serves it at http://127.0.0.1:8080, and needs Node 22.15 or later
    stet prove          # proves the claims
    stet test           # runs the tests, a few of which need Chromium
    stet release        # writes the site to site/dist

## Using it

It opens with a made-up airline.

- **Plan.** Type a budget or drag it along the curve, and set each fleet's importance. Point at the
  curve to see which spare is bought there. Once you've moved a slider, you can save the weighting.
  Under the budget you can enter your supplier's delivery charge. Under the curve you can give any
  part a minimum or a maximum stock, or take a better list if one's offered.
- **Compare.** See what each saved weighting buys, and the order that's safe under all of them.
- **Fleets and parts.** Enter your own, import parts from CSV, or save a backup.

Both lists download as CSV, and any of the last 100 changes can be undone until the page is reloaded.

## How it forecasts

A failed unit is swapped for a spare and sent for repair. With random failures, the number in repair
follows a Poisson distribution, and an aircraft waits for each one beyond the stock. "Days of
waiting" adds that up over a year. These are long-run averages for one store and steady flying, and
an aircraft that waits for two parts counts twice.

## Stock limits

A part may have a minimum stock, a maximum stock, both or neither. Both count what's owned plus what's
bought, and each is a whole number from 0 to 1,000,000, or blank for none. Set them on Plan or in the
part's form. Each change is one step of Undo, and makes the example your own airline.

- **A minimum can't be above its maximum, and the minimums can't add up to over 10,000.** That sum
  has every minimum in full, even one that's already owned or whose part no fleet uses.
- **The units that bring a part up to its minimum are required,** even at a weight of 0 or when they
  prevent under a minute. They come first, with the best weighted value that fits going next. A part
  that no fleet uses is still never bought, and its minimum is ignored. A required unit is marked as
  a top-up too if it comes after a better one that didn't fit.
- **If the budget can't cover every required unit,** the list has those that fit, and nothing else.
  Plan and Compare warn, with the budget that would meet every minimum, and Plan says which parts
  are short and by how many.
- **Nothing is bought that would take a part above its maximum,** so 0 leaves it out. Owning more than
  the maximum is allowed.
- **While any part has a limit,** Plan also gives the days that the same budget and weights would
  leave with none.
- **The page tries one other list,** with the minimum of the part that's "Next in line" raised to the
  stock that this unit makes. It offers that if the minimum is allowed, and the list meets every
  minimum, leaves less weighted waiting, and leaves at least one real day a year less. Only your
  press sets the minimum, and it sets nothing if the airline had changed unseen in another tab.
- **Every weighting on Compare obeys the same limits.**
- **Limits are saved, and go in backups.** Older saves and backups open with none. "Export parts" ends
  with the columns "minimum stock" and "maximum stock". In an import, a blank cell clears that limit,
  a sheet without the column leaves it alone, and a bad limit refuses the sheet by line and column.
  If the minimums add up to too many, that's the first row whose rise takes them over.
- **An import also takes the headings "minimum" and "maximum",** in any capitals. A sheet that has
  both headings for one limit is refused.
- **The table of parts has columns for the limits** only while some part has one.

## The delivery charge

Plan's "Delivery charge" box takes $0 to $1,000,000, written as in the budget box, and blank means $0.
Each change is one step of Undo, and doesn't make the example your own airline.

- **An order that has any spare pays the charge once, and an empty one pays nothing.** That goes for
  the list, each weighting's list and the safe order.
- **The budget has to cover the charge too.** The charge goes on top of the spares' cost, but the list
  never exceeds the budget, so the spares get what's left after it. A charge can therefore change the
  end of the list, and if it leaves too little for any spare, nothing is bought or charged.
- **Spares are still ranked by their own prices.** The charge isn't a spare, prevents no waiting, and
  is in no fleet's share of the money.
- **Every total includes it:** Plan's headline and what's left over, "Spent so far", the curve's money,
  and the costs on Compare. The curve is level across the charge, and the first tile starts after it.
- **So does every budget that the page names,** for "Next in line" or for meeting the minimums. The
  list with no limits and the list that's offered pay it too.
- **The safe order pays for its own delivery.** What it leaves "to decide on" sets nothing aside for a
  second one, if you order the rest later.
- **A downloaded order ends with a row such as `Delivery charge,,,750.50`,** unless the charge is $0.
- **It's saved, and goes in backups.** It's $0 in older saves and backups, in the example, and after
  "Clear everything". Importing and exporting parts leave it alone.

## The rules, and what's proved

The proofs cover the calculations, and not the page around them. So for every rule here, it's only
tested that the page passes on what you entered, and that it shows, draws, saves and downloads the
answers. That includes reading and writing CSV. The proofs don't rule out a calculation's stopping with
an error, and anything that isn't listed is only tested.

"All of it" means the whole rule is proved, within those bounds. "Checked" means that the page tests
it at every change and load, and refuses what fails.

| Rule | What's proved | What isn't |
|-|-|-|
| Parts are bought in whole units, and the list never exceeds the budget. | All of it, with the delivery charge counted in (plan.stet). | |
| An order that has any spare pays the delivery charge exactly once, and an empty one never does. | All of it, for the list, each weighting's list and the safe order. Each unit's "Spent so far" is the charge plus the prices up to it (plan.stet, comparison.stet). | |
| A downloaded order is the list or the safe order, and its costs add up to the total that the page shows. | Each part that's bought has one line, with its own quantity, price and cost. There's a delivery row just when there's a spare and the charge isn't $0. The costs add up to the order's total (sheets.stet, totals.stet). | |
| With a charge of $0, every list, figure and downloaded order is as it was before there was a charge. | Nothing. | It's only tested, by the older tests, which expect the same figures. |
| Stock that's owned is counted before anything is bought. | Each unit is judged as an addition to what's owned and what's already on the list (plan.stet). | |
| A shared part is stocked once. | Each part has one quantity and one forecast, which comes from all its fleets' flying together (airline.stet, forecast.stet, plan.stet). | That no two parts have the same name is **checked**, and the check is proved to refuse a repeat. Which spellings count as the same name is only tested. |
| Adding a spare never increases its predicted shortage. | All of it, whatever the chances of failure are. Given those chances, the waiting that each spare prevents is right too (shortage.stet, forecast.stet). | The chances themselves are only tested, so it isn't proved that a forecast is right. The curve's running totals are only tested too. |
| Weights say how much each fleet's waiting counts. | The waiting that a spare prevents is shared among its fleets by their flying hours, and each share is multiplied by that fleet's weight. Other fleets' weights don't count, and more weight never makes a spare worth less (airline.stet, forecast.stet). | |
| Multiplying every weight by the same number never changes the list or its order. | All of it, for any number above 0 (proportions.stet). | |
| The next unit is the one that prevents the most weighted waiting for its price, of those that may be bought. The list ends when there are none. | All of it, and that a tie goes to the part that was entered first. A unit may be bought if it fits the budget along with the delivery charge, is within its part's maximum, and is either required or useful. It's useful if every minimum is met and it prevents a real minute a year, among the fleets that have any weight (plan.stet). | The list may not be the best combination (see below). |
| Nothing else is bought while a minimum is unmet, and a budget that covers every minimum and their delivery meets them all. | All of it, for any weights, leaving out parts that no fleet uses, which are never bought. The warning's budget is the least that meets every minimum, and its list of what's short is exact (minimums.stet, plan.stet). | Meeting them all depends on no minimum being above its maximum. That's **checked**, and the check is proved to refuse one that is (airline.stet). |
| The list never takes a part above its maximum. | All of it, counting what's owned (plan.stet). | |
| The one other list that's tried is offered just when its minimum is allowed, it meets every minimum, and it leaves less weighted waiting and at least a real day a year less. | All of it, given the unit that's next in line. An offer only raises that part's minimum, to the stock that the unit makes (better_list.stet). | There may be a far better list when none is offered. Finding the unit that's next in line is only tested. |
| Taking an offer gives just the list that it promised. | Setting the offer's minimum and planning afresh gives the same units in the same order, if nothing else has changed (better_list.stet). | Noticing another tab's change is only tested, and so is that only your press takes an offer. |
| The money is divided among the fleets. | Their shares add up, to the cent, to the cost of the spares, without the delivery charge (money.stet, plan.stet). | How much goes to each, and each one's waiting, are only tested. |
| A part is "bought under all" just when every saved weighting buys it, and its safe order is the fewest that any buys. | All of it, and each part's agreed and highest cost. The safe order is within the budget, with its delivery (comparison.stet). | Ordering the rest later pays a second charge, which can take the two orders over the budget. |
| An edit changes only what it names. | Saving or removing a fleet, a part or a weighting leaves the others alone. Setting the delivery charge, or the limits of a part that's there, changes nothing else. Removing a fleet keeps its parts and the other fleets' weights (airline.stet). | Matching a weighting by its name, importing and undo are only tested. |
| A form saves only onto the part or fleet that it was opened for. | Saving changes only the one that has the form's id. Undo and Redo free no id, and a new part or fleet, or one in a replacement, gets an id above all that were given out. A replacement's parts and fleets are otherwise as they were (airline.stet). | That each form keeps its id, and that a replacement keeps its weights, are only tested. Ids start again if the browser's storage is erased or damaged, and a tab that has an older version of the page can still reuse one. |
| An airline is only refused for a reason. | The only reasons are: over 24 fleets, 500 parts or 10,000 units in repair; minimums that add up to over 10,000; a minimum above its maximum; a repeated name; a semicolon in a fleet's name; or damaged ids in a save. An airline that passes has no stray parts or weights for a new fleet to inherit (airline.stet). | Adding up the units in repair, telling that ids are damaged, and reading a save or a backup are only tested. |
| The page never replaces your own airline without your saying so. | Nothing. | It's only tested. The example isn't your own airline, even with your own budget, charge and weightings. |
| The page never drops data that it couldn't read without your saying so. | It's only discarded after a yes, and nothing but that and the airline's saves writes to the browser's storage (app.stet). | That a save sets the data aside, that it's offered, and that a discard takes only what was asked about are only tested. |
| An import takes each number as it was meant, or takes nothing. | Nothing. | It's only tested, on generated prices and rates in several spellings. |
| Scrolling changes nothing, and a press does only what the button under it says. | Nothing. | It's only tested, with Chromium's emulation of a finger. A pen, and a touch that stops a scroll, have no test. |
| The page never passes over a part that has no fleet without saying so. | The save that the part's form uses is refused just when none of the ticked fleets is there, and it leaves no new or changed part without a fleet (airline.stet). | The warning is only tested. |
| An import never passes over a column that has a heading without saying so. | Nothing. | It's only tested, on generated mixes of headings. |
| The chart's card says whether a spare is on the list. | A unit, such as the tenth valve in stock, is found on the list just when the list buys it (plan.stet). | Which unit is pointed at is only tested. |

The forecast is compared with known values, the Poisson formula and a simulated repair shop. The list,
each fleet's share and the curve are compared with a plain model, on generated airlines of five
fleets, and the list with a search of every combination too. The list and the offer are compared with
that model under generated limits and delivery charges as well. The page tests read back the figures,
lists, drawings and downloads.

## Rules and limits

- **When the best buy doesn't fit,** the list goes on with the best that does, and marks those as
  top-ups. Until then, if there are no limits, no list prevents more weighted waiting for the money
  that's been spent.
- **The list buys the best value next, and doesn't search for the best combination,** which can be
  far better for the whole budget. Take one fleet of 15 aircraft at 3,000 hours and $96,000, with a
  generator ($96,000, rate 0.13, 55 days, none owned) and a valve ($2,400, rate 0.95, 40 days, 9
  owned). The first valve is the best buy, and then the generator no longer fits. So the list is 9
  valves, which take the waiting from 335 days to 322, where the generator alone would take it to
  121. With no limits, the list falls short in weighted waiting by less than the first unit that
  didn't fit would prevent. The chart shows that unit as "Next in line", and here the page offers
  the list that has it. That's the only other list that it tries.
- **A spare that would prevent under a real minute a year isn't bought unless it's required,** so a
  large budget may not all be spent. Toward that minute, a fleet's waiting counts once if its weight
  is 1 or more, and not at all at 0. The two comparisons above leave such spares out, and are only
  tested. A tie goes to the part that was entered first.
- **A spare that qualifies is bought at any price that fits.**
- **Waiting isn't limited by the number of aircraft.** One aircraft with 5 of a part in repair and no
  spares waits about 1,800 days a year. That overstates a small fleet that's badly short.
- **Weights are whole numbers from 0 to 10.** They choose the parts, but the curve shows real days.
  A new fleet has a weight of 1, in the weightings that were saved earlier too.
- **A shared part's waiting and cost are divided by flying hours.** A weight doesn't put a fleet
  ahead in the queue for a spare.
- **A failure rate is per 1,000 hours flown by an aircraft,** for all the units that are fitted to it.
- **A swipe up or down only scrolls,** wherever it starts. A finger moves the budget only by dragging
  the handle sideways, and sets a weight by dragging or tapping its slider. A touch that stops the
  page from scrolling sets nothing. A pen counts as a finger.
- **The offer and the minimums' warning stay in view over the chart,** which never covers them or
  takes a press on them.
- **A part that has no fleet is never bought, and its waiting isn't counted.** Plan and Compare say
  so under their headlines, and name up to six such parts, or else count them. They aren't in "Not
  on the list". If no part has a fleet, that's Plan's reason for buying nothing, and it shows no
  curve and no days of waiting. The part's form refuses a part with no fleet, even if those that
  were ticked have only just been removed.
- **Money is in dollars.** Spares owned include any that are away for repair.
- **Capitals, spacing and unseen characters don't make a different name.** Saved parts or fleets whose
  names differ only in spacing or unseen characters are numbered as they're loaded, as in "Fuel pump
  (2)", and have a stock each until you merge them.
- **In a download, a name such as 007 or 3-4 has a ' before it,** so that a spreadsheet doesn't turn it
  into a number or a date. An import takes that off again. A code such as MAR12 isn't marked.
- **"Load the example", "Clear everything" and "Open a backup" ask first.** The question counts the
  fleets, parts and weightings that would go, and can save a backup. Enter alone cancels, and going
  on is one step of Undo. Nothing asks if the file is refused, if the airline is empty, or if its
  fleets and parts are the example's, even with weightings of your own.
- **Saved data that can't be read is offered as a download,** exactly as it was saved, through
  changes and reloads, until you discard it. That asks first, and can't be undone. If it happens
  again, each text has its own offer.
- **An import is all or nothing.** A row updates the part that has its name, and its fleets have to
  exist already. They can only be left blank for a part that's new or has none.
- **An import ignores any other column, and says so** if the column has a heading. Its message names
  up to five of them, and counts the rest.
- **An imported price may have a leading $, and commas between thousands** as in the budget box, but
  no k or M. A rate is rounded to four places, with a half going up, and is refused if that would take
  it from above zero to zero. Days, stock and limits can't have commas. 5E-05 is taken, but 1.2E+03
  isn't, since a spreadsheet drops digits to write that. A refusal of a cell gives its line and
  column.
- **With semicolons between the columns, a number can't have a comma or look like 1.200,** since
  either could mean two things. That goes for a rate such as 1.125 too, which can be written 1.1250.
  With commas or tabs between them, a point is always a decimal point.
- **In the part's form and the fleet's, a message goes under the field that it's about.** One that's
  about no single field, such as too many units in repair, goes at the form's end.
- **An open form follows a change that's made elsewhere,** as in another tab. Its next Save stops to
  show that, and asks about any field that both changed. A change in another tab clears this one's
  undo history.
- **A form stays with its own part or fleet,** through a new name, Undo, Redo or replacing the
  airline, in any tab. If that has gone, saving adds it again, unless its name is now taken. A part
  comes back with those of its fleets that are still there.
- **Replacing the airline makes every part and fleet a new one,** even if it has the same name. So
  after a backup or the example is opened, an earlier form's part or fleet has gone, until that's
  undone. Opening just what's there already replaces nothing.
- **A half-filled form and the undo history don't outlast a reload.** By the storage guide, a browser
  that's killed can also lose its last minute of saves.
- **It takes up to 24 fleets, 500 parts and 10,000 units in repair at once.** At that size a change
  took about half a second, or 0.6 with the most limits. The Compare tab makes a plan for each saved
  weighting, and those have no limit. With 20 of them at that size, a change there took about 4
  seconds in a test build.
- **A double click on "Set that minimum" is two presses.** In a short window, the second can take the
  next offer, or land on the chart and move the budget.
- **A sheet is refused if two columns have the same heading,** even one that would be ignored. So is
  any file over 2,000,000 bytes.
- **An order can't be marked as received,** and there are no pack sizes or tax.
- **Every part grounds an aircraft alike,** and has one failure rate for all its fleets.
- **Fleet colors repeat after eight.**

## The code

It's all in site/src, with each file's tests and styles beside it.

| Files | What they do |
|-|-|
| airline, money, names | What the buyer enters, and its limits |
| poisson, shortage, forecast | From failures to waiting |
| shopping, plan, proportions | The shopping list, each fleet's share, and a proof about weights |
| minimums, better_list | What the minimums cost and lack, and the one other list that's tried |
| agreement, comparison | What the saved weightings agree on |
| totals | The proofs that a download adds up |
| curve, drawing, sheets, cells | The curve, its paths, and CSV |
| workbook, planning | The saved state with its undo, and what follows from it |
| unread | Saved data that couldn't be read |
| slider | Telling a finger's drag or tap from a swipe |
| app, and the rest | The views |

The tests share samples.tests, which has small airlines to work out by hand, and sketches.tests, which
has generated ones and the plain model. proofs/found saves the prover a few long searches.

The page uses Stet's look, data_table, undo, uploads, icons, dialog, toasts, tabs, tooltips, combobox
and shortcuts. It leaves these parts, which might have fitted:

- **combobox's MultiSelect,** since a part's few fleets are quicker to tick when they're all in view.
- **data_table's grid,** since it can't edit a list such as a part's fleets, and the form has room
  for a forecast. On Plan, a form lets both of a part's limits change in one step.
- **menus,** since there's room to show every command as a button.
- **gestures,** since it takes every touch, to pan and zoom, where a slider has to leave a swipe up or
  down to the browser.
- **zoomable,** since it pans and magnifies a picture, where the chart has to redraw one axis, and a
  drag on it moves the budget. Its buttons sit in the bottom corner, on the curve's tail.
