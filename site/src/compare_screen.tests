import test_tabs { BrowserTab, css, open_tab }
import ./airline { Weight }
import ./pages { enter, open_with, rows }
import ./samples { with_weightings }

with test_tabs

fn open_comparison(pairs: [[Weight; 2]]) -> BrowserTab {
  tab = open_with(with_weightings(pairs))
  tab.click("Compare")
  tab
}

test "the table shows what each weighting buys, and what they all do" {
  tab = open_comparison([[1, 1], [5, 1], [1, 0]])
  expect tab.texts(css("#comparison th"))[2..5] == ["1 to 1", "5 to 1", "1 to 0"]
  expect rows(tab, "comparison") == [
    "Valve | Under all | 8 | 6 | 12 | 6 | $3,000 | $3,000 disputed",
    "Propeller | Under some | 2 | 1 | 0 | 0 | $0 | $6,000 disputed",
    "Generator | Under some | 0 | 1 | 1 | 0 | $0 | $4,000 disputed",
  ]
  expect tab.texts(css(".is-extra")) == ["8", "12", "2", "1", "1", "1"]
  expect tab.attribute(css("tr:first-child .agreed"), "style") == "width: 50%;"
  expect tab.attribute(css("tr:first-child .disputed"), "style") == "width: 50%;"
  expect tab.texts(css(".headline > *")) == [
    "1 part is bought under all 3 weightings",
    "You can order 6 spares for $3,000 whichever one wins. That leaves $7,000 of the budget to decide on.",
  ]
}

test "each card gives its weights and what they lead to" {
  tab = open_comparison([[1, 1], [5, 1]])
  expect tab.texts(css(".trial .weight")) == ["×1", "×1", "×5", "×1"]
  expect tab.texts(css(".trial .days"))
    == ["waits 366 days", "waits 198 days", "waits 144 days", "waits 417 days"]
  expect tab.texts(css(".trial > small")) == ["10 spares for $10,000", "8 spares for $10,000"]
  tab.click("Use 1 to 1")
  tab.click("Plan")
  expect tab.texts(css(".weight")) == ["×1", "×1"]
}

test "the comparison follows the budget" {
  tab = open_comparison([[1, 1], [5, 1]])
  enter(tab, "Budget", "1000")
  expect rows(tab, "comparison")[..2]
    == ["Valve | Under all | 2 | 2 | 2 | $1,000 | ", "Generator | Under none | 0 | 0 | 0 | $0 | "]
}

test "a weighting that's removed no longer counts" {
  tab = open_comparison([[1, 1], [5, 1], [1, 0]])
  tab.click("Remove 1 to 0")
  expect tab.texts(css(".headline h2")) == ["2 parts are bought under both weightings"]
  tab.click("Remove 1 to 1")
  expect tab.is_visible("Save another weighting to compare")
  tab.click("Remove 5 to 1")
  expect tab.is_visible("Save two weightings to compare")
}

test "the disputed money can be read without a mouse" {
  tab = open_comparison([[1, 1], [5, 1], [1, 0]])
  expect tab.has_text(css("#comparison tbody tr:nth-child(2)"), "$6,000")
}

test "each weighting's cost includes the delivery charge, and so does the safe order's" {
  tab = open_tab("/")
  enter(tab, "Delivery charge", "50")
  tab.click("Compare")
  costs = tab.texts(css(".trial > small"))
  expect costs[0] == "50 spares for $898,950, including delivery"
  expect costs[2] == "48 spares for $899,250, including delivery"
  expect tab.texts(css(".headline p")) == [
    "You can order 37 spares for $498,600 whichever one wins. That leaves $401,400 of the budget to decide on. The cost includes the $50 delivery charge.",
  ]
  expect tab.is_visible("With the $50 delivery charge, the safe order comes to $498,600.")
}

test "an order on Compare that has no spares isn't charged" {
  tab = open_with(samples.charged(with_weightings([[1, 1], [0, 0]]), 500))
  tab.click("Compare")
  expect tab.texts(css(".trial > small"))
    == ["9 spares for $10,000, including delivery", "0 spares for $0"]
  expect tab.texts(css(".headline p")) == [
    "You can order 0 spares for $0 whichever one wins. That leaves $10,000 of the budget to decide on.",
  ]
  expect not tab.has_text(css("#comparison"), "delivery")
}
