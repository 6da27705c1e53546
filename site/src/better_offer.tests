import json
import test_tabs { BrowserTab, css, open_tab }
import ./airline { Airline }
import ./example { example_airline }
import ./pages { enter, open_with, rows, undo_button }
import ./samples { charged, crowded_airline, limited }

with test_tabs

fn offer(tab: BrowserTab) -> List<Text> { tab.texts(css(".offer p")) }

test "taking the offer gives the list that it promised, and one Undo brings the offer back" {
  tab = open_with(crowded_airline())
  offered = "There's a better list. With a minimum of 1 for Generator, it leaves 121 days a year, against 322 now."
  expect offer(tab) == [offered] and tab.count(css("#limits table")) == 0

  tab.click("Set that minimum")
  expect rows(tab, "limits") == ["Generator | 0 | 1 | 1 | – | "] and offer(tab) == []
  expect tab.texts(css(".headline > *")) == [
    "$96,000 buys 1 spare and cuts waiting by 64%",
    "From 335 days a year to 121, with $0 left over.",
    "With no limits, the same budget and weights would leave 322 days a year.",
  ]
  tab.click("Unit by unit")
  expect tab.texts(css("#shopping-list tbody tr > :first-child")) == ["1. Generator Required"]

  tab.click(undo_button)
  expect rows(tab, "shopping-list").size == 9 and offer(tab) == [offered]
  expect tab.is_disabled(undo_button)
}

test "the minimum that's offered counts what's owned" {
  set_time_limit(120s)
  tab = open_tab("/")
  expect offer(tab) == []
  enter(tab, "Budget", "700,000")
  expect tab.has_text(css(".headline"), "$698,750 buys 47 spares")
  expect offer(tab) == [
    "There's a better list. With a minimum of 2 for Weather radar, it leaves 2,094 days a year, against 2,147 now.",
  ]

  tab.click("Set that minimum")
  expect rows(tab, "limits") == ["Weather radar | 1 | 1 | 2 | – | "]
  expect tab.has_text(css(".headline"), "$699,300 buys 41 spares")
    and tab.has_text(css(".headline"), "a year to 2,094,")
  expect rows(tab, "shopping-list")[0].starts_with("Weather radar | 1 | 1 |")
}

test "nothing is offered while a minimum is unmet" {
  tab = open_with(
    limited(limited(crowded_airline(50_000), "Generator", minimum: 1), "Valve", minimum: 11)
  )
  expect offer(tab) == [] and tab.count(css(".short-warning")) == 1
}

test "an offer isn't taken if the airline has changed in a tab that this one hadn't heard from" {
  tab = open_with(crowded_airline())
  tab.store(:local, "airline", json.encode(crowded_airline(90_000)), is_heard: false)
  tab.click("Set that minimum")
  expect tab.has_text(css(".toast"), "No minimum was set") and tab.value("Budget") == "90,000"
  expect tab.count(css("#limits table")) == 0
}

test "the offer is in view without scrolling, on a laptop and on a phone" {
  set_time_limit(120s)
  tab = open_with(Airline { ..example_airline, budget: 700_000 })
  for (width, height) in [(1366, 680), (1024, 768), (1920, 1000), (360, 700)] {
    tab.resize(width, height)
    box = tab.bounding_box(css(".offer button"))
    expect (width, box.y + box.height <= F64(height)) == (width, true)
    expect not tab.overflows_horizontally(css("html"))
  }
}

test "an offer allows for the delivery charge" {
  tab = open_with(charged(crowded_airline(), 500))
  expect offer(tab) == []
  enter(tab, "Budget", "96,500")
  tab.click("Set that minimum")
  expect tab.has_text(css(".headline"), "$96,500 buys 1 spare")
}

// Pressing the button leaves the box, which changes the offer.
test "a press doesn't take an offer that hadn't been shown" {
  set_time_limit(120s)
  tab = open_with(charged(Airline { ..example_airline, budget: 705_100 }, 5100))
  _ = tab.bounding_box(css(".offer"))  // This needs a real browser.
  (field, amount) = each(("Budget", "710,100"), ("Delivery charge", "100"))
  tab.type(field, amount)
  tab.click("Set that minimum")
  expect tab.count(css("#limits table")) == 0 and tab.has_text(css(".offer"), "leaves 2,081 days")
}
