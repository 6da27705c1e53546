// The plan and the safe order are proved, but not that the page gives them what the buyer entered,
// or passes on their answers. These follow the example's four fleets from the controls to the
// files.
import csv
import test_tabs { BrowserTab, css, open_tab }
import ./airline { Weight }
import ./example
import ./forecast
import ./money { Usd }
import ./pages { enter, last_download, rows }
import ./plan { Outcome, Plan }
import ./samples { plan_for }
import ./show

with test_tabs

const sample = example.example_airline

fn outcomes_of(plan: Plan) -> List<Outcome> {
  plan.outcomes(forecast.forecast_all(sample.parts, sample.fleets), sample.fleets.size)
}

// The name and quantity of each part that's bought, as in "Generator × 3".
fn order_of(quantities: [Size]) -> List<Text> {
  List
    .filled_by(sample.parts.size, at => "{sample.parts[at].name} × {quantities[at]}")
    .filter(line => not line.ends_with(" × 0"))
}

fn download(tab: BrowserTab, button: Str) -> List<Text> {
  tab.click(button)
  csv.rows(last_download(tab), ',')[1..].map(cells => "{cells[0]} × {cells[1]}")
}

test "the list that's shown and downloaded is the plan for every slider and the budget" {
  tab = open_tab("/")
  enter(tab, "Budget", "1.2m")
  var weights: List<Weight> = [1, 1, 1, 1], last_order = List<Text>()
  for at, weight in [7, 0, 3, 10] {
    weights[at] = Weight(weight)
    tab.type("Weight of {sample.fleets[at].name}", "{weight}")
    plan = plan_for(sample, weights, funds: 1_200_000)

    // If a move changed nothing, this couldn't tell that its slider was ignored.
    order = order_of(plan.quantities)
    expect order != last_order
    last_order = order

    expect download(tab, "Download the list") == order
    shown = rows(tab, "shopping-list").map(row => row.split_text(" | ").list())
    expect shown.map(cells => "{cells[0]} × {cells[2]}").sorted() == order.sorted()

    outcomes = outcomes_of(plan)
    expect tab.texts(css(".fleet .weight")) == weights.map(it => "×{it}")
    expect tab.texts(css(".fleet .money")) == outcomes.map(it => "Gets {show.dollars(it.spent)}")
    expect tab.texts(css(".fleet .days b")) == outcomes.map(it => show.estimate(it.days_after))
  }
}

test "the safe order that's downloaded is the fewest that any weighting's list has" {
  tab = open_tab("/")
  weights = sample.weightings.map(weighting => weighting.weights.in_order(sample.fleets))
  plans = weights.map(it => plan_for(sample, it))
  for at, weighting in sample.weightings {
    tab.click(weighting.name)
    expect download(tab, "Download the list") == order_of(plans[at].quantities)
  }

  fewest = List.filled_by(sample.parts.size, at => plans.map(it => it.quantities[at]).sorted()[0])
  expect plans.all(plan => plan.quantities != fewest)
  tab.click("Compare")
  expect download(tab, "Download the safe order") == order_of(fewest)
  expect rows(tab, "comparison").size == sample.parts.size
  for row in rows(tab, "comparison") {
    cells = row.split_text(" | ").list()
    at = sample.parts.find_where(part => part.name == cells[0]) else panic("it isn't a part")
    quantities = plans.map(plan => plan.quantities[at]) + [fewest[at]]
    expect cells[2..2 + quantities.size].join(" ") == quantities.map(it => "{it}").join(" ")
  }

  days = plans.flat_map(plan => outcomes_of(plan).map(it => show.estimate(it.days_after)))
  expect tab.texts(css(".trial .days")) == days.map(it => "waits {it} days")
  expect tab.texts(css(".trial .weight")) == weights.flat_map(row => row.map(it => "×{it}"))
}

fn spending(tab: BrowserTab) -> Text {
  Text(tab.texts(css(".headline h2"))[0].cut_text(" and cuts").0)
}

test "the same priorities give the same list, curve and comparison" {
  set_time_limit(120s)
  tab = open_tab("/")
  enter(tab, "Budget", "10m")
  expect spending(tab) == "$6,524,200 buys 183 spares"
  list = download(tab, "Download the list")
  for fleet in sample.fleets { tab.type("Weight of {fleet.name}", "10") }
  expect download(tab, "Download the list") == list and tab.is_visible("The end of the curve")
  tab.click("Long-haul first")
  expect spending(tab) == "$6,524,200 buys 183 spares"

  for fleet in sample.fleets { tab.type("Weight of {fleet.name}", "0") }
  for weight in ["10", "1"] {
    tab.type("Weight of Regional", weight)
    expect spending(tab) == "$1,686,750 buys 83 spares" and tab.is_visible("The end of the curve")
  }

  tab.click("Compare")
  expect download(tab, "Download the safe order") == list
}

test "the example's own budget buys what it always has" {
  tab = open_tab("/")
  expect spending(tab) == "$898,900 buys 50 spares"
  tab.click("Long-haul first")
  expect spending(tab) == "$899,050 buys 44 spares"
  tab.click("Compare")
  expect tab.has_text(css(".headline"), "You can order 37 spares for $498,550 whichever")
}

// What a download's costs add up to.
fn downloaded_total(tab: BrowserTab, button: Str) -> Text {
  tab.click(button)
  costs = csv.rows(last_download(tab), ',')[1..]
    .map(cells => Usd.read(cells[3]) else panic("it isn't a cost"))
  show.dollars(costs.sum(cost => cost))
}

test "a download's costs add up to the total that the page shows" {
  set_time_limit(120s)
  (charge, cell) = each(("50", "50.00"), ("123,456.78", "123456.78"))
  tab = open_tab("/")
  enter(tab, "Delivery charge", charge)
  var totals = List<Text>()
  for weighting in sample.weightings {
    tab.click(weighting.name)
    total = downloaded_total(tab, "Download the list")
    expect spending(tab).starts_with("{total} buys ")
    totals.push(total)
  }

  tab.click("Compare")
  for at, card in tab.texts(css(".trial > small")) { expect card.contains(" for {totals[at]}, ") }
  total = downloaded_total(tab, "Download the safe order")
  expect tab.has_text(css(".headline"), " spares for {total} whichever")
  expect last_download(tab).lines().last() == "Delivery charge,,,{cell}"
}
