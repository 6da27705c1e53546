import json
import test_tabs { BrowserTab, css, open_tab, wait }
import ./pages {
  begin_limits, enter, expect_headline, fill_in_part, import_sheet, open_fleets_and_parts,
  open_with, rows,
}
import ./samples { crowded_airline, header }
import ./sketches { LimitsSketch, Sketch }

with test_tabs

const consequence = "Such parts are never bought, and their waiting isn't counted."

fn warning(tab: BrowserTab) -> List<Text> { tab.texts(css(".no-fleet-warning")) }

test "when no part has a fleet, that's the reason for buying nothing" {
  tab = open_fleets_and_parts(crowded_airline(50_000))
  tab.click("Remove Jets")
  tab.click("Add a fleet")
  tab.type("Name", "Jets")
  tab.type("Aircraft", "15")
  enter(tab, "Hours each flies a year", "3000")
  tab.click("Plan")
  expect tab.texts(css(".headline > *"))
    == ["Nothing is bought", "No part has a fleet. Edit each one, and tick the fleets that use it."]
  expect warning(tab) == ["Generator and Valve have no fleet. {consequence}"]
  expect not tab.screen().contains("even a minute") and not tab.screen().contains("0 days")
}

test "a part that has no fleet is named by the headline, and not as left off the list" {
  tab = open_fleets_and_parts(crowded_airline(50_000))
  import_sheet(tab, "{header}Seal,5,1,40,0,")
  tab.click("Plan")
  expect tab.has_text(css(".headline"), "$21,600 buys 9 spares")
  expect tab.texts(css(".left-out"))
    == ["Not on the list: Generator. That accounts for 322 days of waiting a year."]
  expect warning(tab) == ["Seal has no fleet. {consequence}"]
}

test "six parts that have no fleet are named, and seven are counted" {
  tab = open_fleets_and_parts(crowded_airline(50_000))
  (count, parts) = each((6, "A, B, C, D, E and F"), (7, "7 parts"))
  sheet = ["A", "B", "C", "D", "E", "F", "G"][..count].map(name => "{name},5,1,40,0,").join("\n")
  import_sheet(tab, header + sheet)
  tab.click("Plan")
  expect warning(tab) == ["{parts} have no fleet. {consequence}"]
}

test "a part that has no fleet is marked in both tables, and its minimum buys nothing" {
  tab = open_fleets_and_parts(crowded_airline(50_000))
  import_sheet(tab, "{header}Seal,5,1,40,0,")
  expect tab.texts(css(".fleet-names")) == ["Jets", "Jets", "No fleet uses it"]
  tab.click("Plan")
  begin_limits(tab, "Seal", minimum: "20")
  expect tab.is_visible("You own 0. No fleet uses this part, so it's never bought.")
  tab.click("Save limits")
  expect rows(tab, "limits") == ["Seal No fleet uses it | 0 | 0 | 20 | – | "]
  expect tab.texts(css("#limits .badge")) == ["No fleet uses it"]
  expect tab.count(css(".short-warning")) == 0
  expect_headline(tab, "$21,600 buys 9 spares")
}

test "a new part is refused if another tab has removed the fleet that's ticked" {
  (tab, other) = (open_fleets_and_parts(crowded_airline(50_000)), open_tab("/"))
  fill_in_part(tab, "Seal", price: "5", rate: "1", days: "40")
  other.click("Fleets and parts")
  other.click("Remove Jets")
  wait(1s)
  tab.click("Save part")
  expect tab.texts(css("fieldset .field-error")) == ["Tick at least one fleet that uses it."]
  tab.click("Cancel")
  expect rows(tab, "parts").size == 2
}

test "an edited part is refused in a tab that hasn't heard that its only fleet was removed" {
  tab = open_fleets_and_parts(crowded_airline(50_000))
  tab.click("Edit Valve")
  tab.type("Spares already owned", "3")
  var grounded = crowded_airline()
  grounded.remove_fleet(samples.jets)
  tab.store(:local, "airline", json.encode(grounded), is_heard: false)
  tab.click("Save part")
  expect tab.texts(css("fieldset .field-error")) == ["Tick at least one fleet that uses it."]
  expect tab.stored(:local, "airline") == json.encode(grounded)
}

// The parts keep the ids of the fleets that are dropped here, as they may in an edited save.
test "Plan and Compare name just the parts that have no fleet" (
  sketch: Sketch,
  limits: LimitsSketch,
  is_kept: [Bool; 5],
) {
  set_time_limit(120s)
  var drawn = sketch.drawn_with(limits)
  drawn.fleets.retain(fleet => is_kept[fleet.id - 1])
  unused = drawn.parts.filter(part => not drawn.fleets.any(it => part.fleets.has(it.id)))
  tab = open_with(drawn)
  expect not unused.any(part => tab.texts(css(".left-out")).join("").contains(part.name))
  if unused.size == drawn.parts.size {
    expect not tab.screen().contains("even a minute") and not tab.screen().contains("0 days")
  }

  for screen in ["Plan", "Compare"] {
    tab.click(screen)
    expect warning(tab).is_empty() == unused.is_empty()
    expect drawn.parts.filter(part => warning(tab).join("").contains(part.name)) == unused
  }
}
