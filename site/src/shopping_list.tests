import test_tabs
import ./pages { enter, open_with, rows }

with test_tabs

test "the list gives each part's quantity, cost and waiting" {
  expect rows(open_with(), "shopping-list") == [
    "Valve | 2 | 8 | $500 | $4,000 | 770 → 1.5",
    "Propeller | 0 | 2 | $3,000 | $6,000 | 730 → 198",
  ]
}

test "a cent less than a part's price doesn't buy it" {
  tab = open_with()
  enter(tab, "Budget", "499.99")
  expect tab.is_visible("There's nothing to buy.")
  enter(tab, "Budget", "500")
  expect rows(tab, "shopping-list") == ["Valve | 2 | 1 | $500 | $500 | 770 → 492"]
}
