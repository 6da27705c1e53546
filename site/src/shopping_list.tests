import test_tabs { BrowserTab, css, open_tab }
import ./pages { enter, import_sheet, open_fleets_and_parts, open_with, rows }
import ./samples { charged, crowded_airline, header, limited }

with test_tabs

test "the list gives each part's quantity, cost and waiting" {
  expect rows(open_with(), "shopping-list") == [
    "Valve | 2 | 8 | $500 | $4,000 | 770 → 1.5",
    "Propeller | 0 | 2 | $3,000 | $6,000 | 730 → 198",
  ]
}

test "a cent less than a part's price doesn't buy it" {
  tab = open_with()
  enter(tab, "Budget", "499.99")
  expect tab.is_visible("There's nothing to buy.")
  enter(tab, "Budget", "500")
  expect rows(tab, "shopping-list") == ["Valve | 2 | 1 | $500 | $500 | 770 → 492"]
}

test "the parts that aren't bought account for the rest of the waiting" {
  tab = open_with()
  enter(tab, "Budget", "1000")
  expect tab.texts(css(".left-out"))
    == ["Not on the list: Generator, Propeller. That accounts for 1,095 days of waiting a year."]
}

test "six parts that aren't bought are named, and seven are counted" {
  (count, left_out) = each(
    (5, "Generator, A, B, C, D, E. That accounts for 547"),
    (6, "7 parts. That accounts for 592"),
  )

  tab = open_fleets_and_parts(crowded_airline(50_000))
  added = ["A", "B", "C", "D", "E", "F"][..count].map(name => "{name},60000,0.1,10,0,Jets")
  import_sheet(tab, header + added.join("\n"))
  tab.click("Plan")
  expect tab.texts(css(".left-out")) == ["Not on the list: {left_out} days of waiting a year."]
}

test "unit by unit, the list shows why each was chosen" {
  tab = open_with()
  tab.type("Weight of Jets", "5")
  enter(tab, "Budget", "7500")
  tab.click("Unit by unit")
  expect rows(tab, "shopping-list")[..7] == [
    "1. Valve | 2 → 3 | $500 | 278 | 2,225 | $500",
    "2. Valve | 3 → 4 | $500 | 207 | 1,654 | $1,000",
    "3. Valve | 4 → 5 | $500 | 135 | 1,084 | $1,500",
    "4. Valve | 5 → 6 | $500 | 78.4 | 627 | $2,000",
    "5. Valve | 6 → 7 | $500 | 40.4 | 323 | $2,500",
    "6. Generator | 0 → 1 | $4,000 | 231 | 288 | $6,500",
    "7. Valve | 7 → 8 | $500 | 18.7 | 149 | $7,000",
  ]

  // A second generator would have been better, at 121.
  expect rows(tab, "shopping-list")[7..] == ["8. Valve Top-up | 8 → 9 | $500 | 7.8 | 62.4 | $7,500"]
}

test "nothing is a top-up if the list just uses up the budget" {
  tab = open_with()
  enter(tab, "Budget", "5000")
  tab.click("Unit by unit")
  expect rows(tab, "shopping-list").size == 5 and tab.count(css("#shopping-list .badge")) == 0
}

test "the waiting for a part that's left out allows for what's owned" {
  tab = open_with()
  enter(tab, "Budget", "0")
  expect tab.has_text(css(".left-out"), "That accounts for 1,865 days of waiting a year.")
}

test "the rows per page can be changed back, once they all fit on one" {
  tab = open_tab("/")
  tab.click("Unit by unit")
  tab.type("Rows per page", "50")
  expect rows(tab, "shopping-list").size == 50 and tab.is_visible("Rows per page")
  tab.type("Rows per page", "25")
  expect rows(tab, "shopping-list").size == 25
}

test "required units are marked, in the list and on the chart's card" {
  tab = open_with(
    limited(limited(crowded_airline(105_600), "Generator", minimum: 1), "Valve", minimum: 12)
  )
  tab.click("Unit by unit")
  expect tab.texts(css("#shopping-list tbody tr > :first-child")) == [
    "1. Valve Required",
    "2. Generator Required",
    "3. Valve Required",
    "4. Valve Required",
    "5. Valve Top-up",  // A second generator would have been better.
  ]
  expect not tab.has_text(css(".readout"), "Required")
  enter(tab, "Budget", "100,800")
  expect tab.texts(css(".readout > *"))[..2] == ["Next in line", "Valve Required"]
}

fn spent_so_far(tab: BrowserTab) -> List<Text> {
  tab.texts(css("#shopping-list tbody tr > :last-child"))
}

test "both views name the delivery charge, and it's spent from the first spare on" {
  tab = open_with(charged(crowded_airline(50_000), 750.50))
  named = "Delivery charge: $750.50. With $21,600 of spares, the order comes to $22,350.50."
  expect rows(tab, "shopping-list") == ["Valve | 9 | 9 | $2,400 | $21,600 | 13.0 → <0.1"]
  expect tab.texts(css("#shopping-list .delivery")) == [named]

  tab.click("Unit by unit")
  expect tab.texts(css("#shopping-list .delivery")) == [named]
  spent = spent_so_far(tab)
  expect spent[..2] == ["$3,150.50", "$5,550.50"] and spent[8..] == ["$22,350.50"]

  (field, text) = each(("Delivery charge", ""), ("Budget", "3,000"))
  enter(tab, field, text)
  expect not tab.has_text(css("#shopping-list"), "charge")
}

test "a required unit is charged for delivery as any other is" {
  airline =
    limited(limited(crowded_airline(150_000), "Generator", minimum: 1), "Valve", maximum: 12)
  tab = open_with(charged(airline, 2000))
  expect tab.has_text(css(".headline"), "$105,200 buys 4 spares")
    and tab.has_text(css(".headline"), "with $44,800 left over.")
  tab.click("Unit by unit")
  expect tab.texts(css("#shopping-list tbody tr > :first-child"))[0] == "1. Generator Required"
  expect spent_so_far(tab) == ["$98,000", "$100,400", "$102,800", "$105,200"]
}

test "a unit is a top-up if it was the charge that kept a better one from fitting" {
  tab = open_with(charged(crowded_airline(98_400), 0.01))
  tab.click("Unit by unit")
  expect tab.texts(css("#shopping-list tbody tr > :first-child"))[..2]
    == ["1. Valve", "2. Valve Top-up"]
  expect tab.is_visible("It joins the list at a budget of $98,400.01.")
}
