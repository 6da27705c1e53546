import test_tabs { BrowserTab, css }
import ./airline { Stock }
import ./money { Budget }
import ./pages { enter, open_with, rows }
import ./samples { crowded_airline, limited }

with test_tabs

// One generator is required too.
fn open_requiring(valves: Stock, budget: Budget) -> BrowserTab {
  open_with(
    limited(limited(crowded_airline(budget), "Generator", minimum: 1), "Valve", minimum: valves)
  )
}

fn warning(tab: BrowserTab) -> List<Text> { tab.texts(css(".short-warning p")) }

const opening = "The budget doesn't cover your minimums, so nothing else is bought."

test "Plan and Compare warn just when the budget can't meet every minimum" {
  tab = open_requiring(12, 103_200)
  expect warning(tab) == []
  enter(tab, "Budget", "100,800")
  needed = "{opening} A budget of $103,200 would meet every minimum."
  expect warning(tab) == [needed, "Valve is 1 short."]
  tab.click("Compare")
  expect warning(tab) == [needed]
  enter(tab, "Budget", "103,200")
  expect warning(tab) == []
}

test "money is left over while a minimum is unmet, and weights make no unit less required" {
  tab = open_requiring(11, 50_000)
  expect rows(tab, "shopping-list")[0].starts_with("Valve | 9 | 2 |")
  expect tab.has_text(css(".headline"), "with $45,200 left over.")
  expect warning(tab)
    == ["{opening} A budget of $100,800 would meet every minimum.", "Generator is 1 short."]

  enter(tab, "Budget", "200,000")
  tab.type("Weight of Jets", "0")
  tab.click("Unit by unit")
  expect warning(tab) == []
  expect tab.texts(css("#shopping-list tbody tr > :first-child"))
    == ["1. Generator Required", "2. Valve Required", "3. Valve Required"]
}

test "every part that's short is named" {
  expect warning(open_requiring(1011, 2400))[1] == "Generator is 1 short. Valve is 1,001 short."
}

test "an empty list is put down to the limits, where they're the cause" {
  expect open_requiring(0, 50_000).is_visible("The cheapest spare that's required costs $96,000.")

  no_valves = limited(crowded_airline(50_000), "Valve", maximum: 0)
  expect open_with(no_valves)
    .is_visible("The cheapest spare within your limits that would help costs $96,000.")
  expect open_with(limited(no_valves, "Generator", maximum: 0))
    .has_text(css(".headline"), "No spare within your limits would prevent")
}

test "the budget that would meet every minimum includes the delivery charge" {
  tab = open_requiring(0, 96_000)
  enter(tab, "Delivery charge", "500")
  needed = "{opening} A budget of $96,500 would meet every minimum. That includes the $500 delivery charge."
  expect warning(tab) == [needed, "Generator is 1 short."]
  expect tab.is_visible(
    "The cheapest spare that's required costs $96,000, or $96,500 with the delivery charge."
  )
  tab.click("Compare")
  expect warning(tab) == [needed]
  enter(tab, "Budget", "96,500")
  expect warning(tab) == []
}

test "a charge above the budget brings no warning if the minimums are owned already" {
  tab = open_with(samples.charged(limited(crowded_airline(100), "Valve", minimum: 9), 500))
  expect warning(tab) == [] and tab.is_visible("Nothing is bought")
}
