import test_tabs { css, open_tab }
import ./pages { enter, open_with, rows, set_limits }
import ./samples { charged, crowded_airline, limited }

with test_tabs

test "the headline adds up the list" {
  tab = open_with()
  enter(tab, "Budget", "10,250.50")
  expect tab.texts(css(".headline > *")) == [
    "$10,000 buys 10 spares and cuts waiting by 70%",
    "From 1,865 days a year to 564, with $250.50 left over.",
  ]
}

test "a budget that buys nothing says what it would take" {
  tab = open_with()
  enter(tab, "Budget", "0")
  expect tab.is_visible("The cheapest spare that would help costs $500.")
}

// README.md gives this as its example of a list that's far from the best.
test "cheap spares can crowd out a far better buy, which is shown as next in line" {
  tab = open_with(crowded_airline())
  expect rows(tab, "shopping-list") == ["Valve | 9 | 9 | $2,400 | $21,600 | 13.0 → <0.1"]
  expect tab.is_visible("From 335 days a year to 322, with $74,400 left over.")
  expect tab.texts(css(".readout > *")) == [
    "Next in line",
    "Generator",
    "Going from 0 to 1 in stock costs $96,000 and prevents 214 days a year.",
    "It joins the list at a budget of $98,400.",
  ]
}

test "the example's limits change its list and its safe order, and Plan says what they cost" {
  set_time_limit(120s)
  tab = open_tab("/")
  set_limits(tab, "Flight computer", minimum: "1")
  set_limits(tab, "Bleed air valve", maximum: "20")
  expect tab.texts(css(".headline > *")) == [
    "$899,200 buys 42 spares and cuts waiting by 72%",
    "From 6,702 days a year to 1,848, with $800 left over.",
    "With no limits, the same budget and weights would leave 1,631 days a year.",
  ]
  expect rows(tab, "shopping-list")[0].starts_with("Flight computer | 0 | 1 |")
  expect rows(tab, "limits")
    == ["Bleed air valve | 16 | 4 | – | 20 | ", "Flight computer | 0 | 1 | 1 | – | "]

  tab.click("Compare")
  expect tab.has_text(css(".headline"), "You can order 30 spares for $496,600 whichever")
  tab.click("Download the safe order")
  order = pages.last_download(tab).lines()
  expect order[0].ends_with("part,quantity,price,cost")
  expect order.has("Flight computer,1,124000.00,124000.00")
    and order.has("Bleed air valve,4,2400.00,9600.00")
}

test "what the limits cost is given when they buy nothing, and when they change nothing" {
  airline = each(
    limited(limited(crowded_airline(), "Valve", maximum: 0), "Generator", maximum: 0),
    limited(crowded_airline(), "Valve", minimum: 0),
  )
  expect open_with(airline)
    .has_text(css(".headline"), "With no limits, the same budget and weights would leave 322 days")
}

test "required units can prevent all of the waiting, or none of it" {
  covered =
    limited(limited(crowded_airline(2_000_000), "Valve", minimum: 40), "Generator", minimum: 20)
  tab = open_with(covered)
  expect tab.has_text(css(".headline"), "by 100%")
    and tab.has_text(css(".headline"), "a year to 0,")

  var needless = limited(crowded_airline(2400), "Valve", minimum: 41)
  needless.parts[1].owned = 40
  expect open_with(needless).is_visible("$2,400 buys 1 spare and cuts waiting by 0%")
}

test "the headline includes the delivery charge, and the fleet's money doesn't" {
  tab = open_with(crowded_airline(50_000))
  enter(tab, "Delivery charge", "$750.50")
  expect tab.texts(css(".headline > *")) == [
    "$22,350.50 buys 9 spares and cuts waiting by 4%",
    "From 335 days a year to 322, with $27,649.50 left over. The cost includes the $750.50 delivery charge.",
  ]
  expect tab.texts(css(".fleet .money")) == ["Gets $21,600"]
}

test "nothing is charged when nothing is bought" {
  tab = open_with(charged(crowded_airline(50_000), 500))
  tab.type("Weight of Jets", "0")
  expect tab.texts(css(".headline > *"))
    == ["Nothing is bought", "Give at least one fleet a weight above 0."]
  expect tab.texts(css(".fleet .money")) == ["Gets $0"] and tab.is_disabled("Download the list")
}

test "a charge that doesn't fit takes a spare off the list, and never passes the budget" {
  tab = open_with(charged(crowded_airline(22_000), 500))
  expect tab.has_text(css(".headline"), "$19,700 buys 8 spares")
  expect tab.has_text(css(".headline"), "with $2,300 left over.")
  enter(tab, "Budget", each("2,899.99", "499"))
  expect tab.texts(css(".headline > *")) == [
    "Nothing is bought",
    "The cheapest spare that would help costs $2,400, or $2,900 with the delivery charge.",
  ]
}

// Without the charge, this budget would buy the generator and leave 121 days.
test "the list with no limits pays the charge too" {
  tab = open_with(charged(limited(crowded_airline(98_400), "Valve", minimum: 0), 500))
  expect tab.has_text(css(".headline"), "the same budget and weights would leave 322 days")
}
