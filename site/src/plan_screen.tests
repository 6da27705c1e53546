import test_tabs { css }
import ./airline { Airline, Fleet, Part }
import ./pages { enter, open_with, rows }

with test_tabs

test "the headline adds up the list" {
  tab = open_with()
  enter(tab, "Budget", "10,250.50")
  expect tab.texts(css(".headline > *")) == [
    "$10,000 buys 10 spares and cuts waiting by 70%",
    "From 1,865 days a year to 564, with $250.50 left over.",
  ]
}

test "a budget that buys nothing says what it would take" {
  tab = open_with()
  enter(tab, "Budget", "0")
  expect tab.is_visible("The cheapest spare that would help costs $500.")
}

// README.md gives this as its example of a list that's far from the best.
test "cheap spares can crowd out a far better buy, which is shown as next in line" {
  var crowded = Airline { budget: 96_000 }
  crowded.save_fleet(Fleet { name: "Jets", aircraft: 15, hours: 3000 })
  crowded.save_part(Part {
    name: "Generator",
    price: 96_000,
    failure_rate: 0.13,
    repair_days: 55,
    fleets: [1],
  })

  crowded.save_part(Part {
    name: "Valve",
    price: 2400,
    failure_rate: 0.95,
    repair_days: 40,
    owned: 9,
    fleets: [1],
  })

  tab = open_with(crowded)
  expect rows(tab, "shopping-list") == ["Valve | 9 | 9 | $2,400 | $21,600 | 13.0 → <0.1"]
  expect tab.is_visible("From 335 days a year to 322, with $74,400 left over.")
  expect tab.texts(css(".readout > *")) == [
    "Next in line",
    "Generator",
    "Going from 0 to 1 in stock costs $96,000 and prevents 214 days a year.",
    "It joins the list at a budget of $98,400.",
  ]
}
