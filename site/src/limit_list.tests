import json
import test_tabs { css, open_tab, wait }
import ./pages {
  begin_limits, expect_headline, open_with, rows, set_limits, toast_undo, undo_button,
}
import ./samples { crowded_airline, limited }

with test_tabs

test "limits are set and cleared on Plan, also for a part that isn't on the list" {
  tab = open_with(crowded_airline())
  expect tab.count(css("#limits table")) == 0
  set_limits(tab, "valve", minimum: "30")
  set_limits(tab, "gen", maximum: "0")
  expect rows(tab, "limits") == ["Generator | 0 | 0 | – | 0 | ", "Valve | 9 | 21 | 30 | – | "]
  expect rows(tab, "shopping-list") == ["Valve | 9 | 21 | $2,400 | $50,400 | 13.0 → 0"]

  tab.click("Edit the limits for Valve")
  expect tab.value("Minimum stock") == "30"
  tab.type("Minimum stock", "")
  tab.type("Maximum stock", "12")
  tab.click("Save limits")
  expect rows(tab, "shopping-list")[0].starts_with("Valve | 9 | 3 | $2,400 | $7,200 |")
  tab.click("Clear the limits for Generator")
  expect rows(tab, "limits") == ["Valve | 9 | 3 | – | 12 | "]
}

test "each change is one step of Undo, and a maximum takes away nothing that's owned" {
  tab = open_with(crowded_airline())
  set_limits(tab, "Valve", minimum: "10", maximum: "12")
  set_limits(tab, "Valve", maximum: "5")
  expect rows(tab, "shopping-list") == ["Generator | 0 | 1 | $96,000 | $96,000 | 322 → 108"]
  tab.click("Clear the limits for Valve")
  tab.click(undo_button)
  expect rows(tab, "limits") == ["Valve | 9 | 0 | – | 5 | "]
  tab.click(undo_button)
  expect rows(tab, "limits") == ["Valve | 9 | 3 | 10 | 12 | "]
  tab.click(undo_button)
  expect tab.count(css("#limits table")) == 0 and tab.is_disabled(undo_button)
}

test "a bad limit on Plan is refused with the reason, and changes nothing" {
  set_time_limit(120s)
  tab = open_with(limited(crowded_airline(), "Valve", maximum: 12))
  for (part, minimum, reason) in [
    ("Valve", "13", "A minimum stock of 13 would be above the maximum of 12."),
    ("Generator", "2.5", "whole number"),
    ("Generator", "-1", "Enter a whole number from 0 to 1,000,000."),
    ("Generator", "10,001", "The minimums would add up to over 10,000"),
  ] {
    set_limits(tab, part, minimum: minimum, maximum: if part == "Valve" { "12" } else { "" })
    expect tab.has_text(css("dialog"), reason)
    tab.click("Cancel")
    expect tab.is_disabled(undo_button)
  }
}

test "limits keep what another tab has changed meanwhile" {
  (tab, other) = (open_with(crowded_airline()), open_tab("/"))
  begin_limits(tab, "Valve", minimum: "10")
  set_limits(other, "Valve", maximum: "12")
  wait(1s)
  tab.click("Save limits")
  expect tab.value("Maximum stock") == "12"

  // This tab doesn't hear of the new stock.
  var restocked = limited(crowded_airline(), "Valve", maximum: 12)
  restocked.parts[1].owned = 11
  tab.store(:local, "airline", json.encode(restocked), is_heard: false)
  tab.click("Save limits")
  expect rows(tab, "limits") == ["Valve | 11 | 0 | 10 | 12 | "]
}

test "saving the limits of a part that another tab has removed adds it again" {
  (tab, other) = (open_with(crowded_airline()), open_tab("/"))
  begin_limits(tab, "Valve", maximum: "12")
  other.click("Fleets and parts")
  other.click("Remove Valve")
  wait(1s)
  tab.click("Save limits")
  expect rows(tab, "limits") == ["Valve | 9 | 3 | – | 12 | "]
}

test "the example comes with no limits, and setting one makes it the buyer's own" {
  set_time_limit(120s)
  tab = open_tab("/")
  expect tab.count(css("#limits table")) == 0
  set_limits(tab, "Flight computer", minimum: "1")
  expect tab.count(css(".example-note")) == 0
  tab.click("Fleets and parts")
  tab.click("Clear everything")
  expect tab.has_text(css("dialog"), "Your 4 fleets, 16 parts and 4 weightings would go.")
}

test "clearing limits has an Undo, and the chart's card says when limits end the curve" {
  tab = open_with(crowded_airline(50_000))
  set_limits(tab, "Valve", maximum: "12")
  expect_headline(tab, "$7,200 buys 3 spares")
  tab.click("Clear the limits for Valve")
  expect tab.is_visible("Cleared the limits for “Valve”.")
  expect_headline(tab, "$21,600 buys 9 spares")
  tab.click(toast_undo)
  expect_headline(tab, "$7,200 buys 3 spares")
  set_limits(tab, "Generator", maximum: "0")
  expect tab.texts(css(".readout p"))
    == ["More money would buy nothing that helps, within your limits."]
}
