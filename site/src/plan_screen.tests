import test_tabs { css }
import ./pages { enter, open_with }

with test_tabs

test "the headline adds up the list" {
  tab = open_with()
  enter(tab, "Budget", "10,250.50")
  expect tab.texts(css(".headline > *")) == [
    "$10,000 buys 10 spares and cuts waiting by 70%",
    "From 1,865 days a year to 564, with $250.50 left over.",
  ]
}

test "a budget that buys nothing says what it would take" {
  tab = open_with()
  enter(tab, "Budget", "0")
  expect tab.is_visible("The cheapest spare that would help costs $500.")
}
