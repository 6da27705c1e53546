# Spare Parts Budget Curve

A web page that divides an airline's spares budget among its fleets. It builds a shopping list one
unit at a time, always buying next whichever part prevents the most waiting for its price. There's
no server, and what you enter stays in your browser.

It's written in Stet, whose pages are experimental. It has only been tried in Chromium.

    stet run --watch    # serves it at http://127.0.0.1:8080, and needs Node 22.15 or later
    stet prove          # proves the claims
    stet test           # runs the tests, a few of which need Chromium
    stet release        # writes the site to site/dist

## Using it

It opens with a made-up airline.

- **Plan.** Type a budget or drag it along the curve, and set each fleet's importance. Point at the
  curve to see which spare is bought there. Once you've moved a slider, you can save the weighting.
- **Compare.** See what each saved weighting buys, and the order that's safe under all of them.
- **Fleets and parts.** Enter your own, import parts from CSV, or save a backup.

Both lists download as CSV, and any of the last 100 changes can be undone until the page is reloaded.

## How it forecasts

A failed unit is swapped for a spare and sent for repair. With random failures, the number in repair
follows a Poisson distribution, and an aircraft waits for each one beyond the stock. "Days of
waiting" adds that up over a year. These are long-run averages for one store and steady flying, and
an aircraft that waits for two parts counts twice.

## The rules, and what's proved

| Rule | How it's kept |
|-|-|
| Parts are bought in whole units, and the list never exceeds the budget. | **Proved,** from the quantities and the prices that were entered (plan.stet). |
| Stock that's owned is counted before anything is bought. | **Proved.** Each unit is judged at a stock of what's owned plus what's already on the list (shopping.stet, plan.stet). |
| A shared part is stocked once. | **Proved** that each part has one forecast and one quantity (forecast.stet, plan.stet). Adding up its fleets' failures is only tested. That no two parts have the same name is checked at every change and load. |
| Adding a spare never increases its predicted shortage. | **Proved,** whatever the chances of failure are (shortage.stet). So is how much waiting each spare prevents, given those chances. The Poisson chances themselves are only tested. |
| The next unit prevents the most weighted waiting for its price, of those that fit. The list only ends when nothing that would help fits. | **Proved,** given what each spare prevents (shopping.stet). Applying the fleets' weights to that is only tested. |
| A part is "bought under all" just when every saved weighting buys it, and its safe order is the fewest that any buys. | **Proved,** given each weighting's quantity (agreement.stet). Gathering those is only tested. |

The proofs are about calls that return, and don't rule out a panic. Everything else is only tested,
including the curve, each fleet's share, the files, undo and all that the page shows. The forecast is
compared with known values and a simulated repair shop, and the list with a plain model and with a
search of every combination. The page tests read back the figures, lists and drawings.

## What the brief left open

- **When the best buy doesn't fit,** the list goes on with the best that does, and marks those as
  top-ups. Until then no list prevents more weighted waiting for the money that's been spent.
- **For the whole budget, another combination can be far better.** Take one fleet of 15 aircraft at
  3,000 hours and $96,000, with a generator ($96,000, rate 0.13, 55 days, none owned) and a valve
  ($2,400, rate 0.95, 40 days, 9 owned). The first valve is the best buy, and then the generator no
  longer fits. So the list is 9 valves, which take the waiting from 335 days to 322, where the
  generator alone would take it to 121. In weighted waiting, the list falls short by less than the
  first unit that didn't fit would prevent. The chart shows that unit as "Next in line".
- **A spare that would prevent under a weighted minute a year isn't bought,** so a large budget may
  not all be spent. The two comparisons above leave such spares out, and are only tested. A tie goes
  to the part that was entered first.
- **Weights are whole numbers from 0 to 10.** They choose the parts, but the curve shows real days.
  A new fleet has a weight of 1, in the weightings that were saved earlier too.
- **A shared part's waiting and cost are divided by flying hours.** A weight doesn't put a fleet
  ahead in the queue for a spare.
- **A failure rate is per 1,000 hours flown by an aircraft,** for all the units that are fitted to it.
- **Money is in dollars.** Spares owned include any that are away for repair.
- **An import is all or nothing.** A row updates the part that has its name, and its fleets have to
  exist already.
- **If two tabs edit the same part or fleet, the later save wins.** A change in another tab clears
  this one's undo history.
- **It takes up to 24 fleets, 500 parts and 10,000 units in repair at once.** At that size a change
  took up to about half a second.

## The code

It's all in site/src, with each file's tests and styles beside it.

| Files | What they do |
|-|-|
| airline, money | What the buyer enters, and its limits |
| poisson, shortage, forecast | From failures to waiting |
| shopping, plan | The shopping list, and each fleet's share |
| agreement, comparison | What the saved weightings agree on |
| curve, drawing, sheets | The curve, its paths, and CSV |
| workbook, planning | The saved state with its undo, and what follows from it |
| app, and the rest | The views |

The page uses Stet's look, data_table, undo, uploads, icons, dialog, toasts, tabs, tooltips and
shortcuts. It leaves these parts, which might have fitted:

- **combobox's MultiSelect,** since a part's few fleets are quicker to tick when they're all in view.
- **data_table's grid,** since it can't edit a list such as a part's fleets, and the form has room
  for a forecast.
- **menus,** since there's room to show every command as a button.
- **zoomable,** since it pans and magnifies a picture, where the chart has to redraw one axis, and a
  drag on it moves the budget. Its buttons sit in the bottom corner, on the curve's tail.
