import test_tabs { css, open_tab, wait }
import ./pages { fill_in_part, open_fleets_and_parts, rate_field, rows, undo_button }
import ./samples { crowded_airline, limited }

with test_tabs

test "each part is listed with its forecast" {
  expect rows(open_fleets_and_parts(), "parts") == [
    "Generator | Jets | $4,000 | 0.1667 | 73 | 0 | 1.0 | 365 | ",
    "Valve | Jets Props | $500 | 0.5 | 73 | 2 | 4.0 | 770 | ",
    "Propeller | Props | $3,000 | 1 | 73 | 0 | 2.0 | 730 | ",
  ]
}

test "a part that two fleets share is one line of the list" {
  tab = open_fleets_and_parts()
  fill_in_part(tab, "Seal", fleets: ["Jets", "Props"])
  tab.click("Save part")
  expect rows(tab, "parts")[3] == "Seal | Jets Props | $12.50 | 0.25 | 73 | 0 | 2.0 | 730 | "
  tab.click("Plan")
  expect rows(tab, "shopping-list").count(row => row.starts_with("Seal | 0 |")) == 1
}

test "owning more of a part means buying less of it" {
  tab = open_fleets_and_parts()
  tab.click("Edit Valve")
  tab.type("Spares already owned", "30")
  tab.click("Save part")
  tab.click("Plan")
  expect rows(tab, "shopping-list") == [
    "Propeller | 0 | 2 | $3,000 | $6,000 | 730 → 198",
    "Generator | 0 | 1 | $4,000 | $4,000 | 365 → 134",
  ]
}

test "each mistake in a part is explained" {
  tab = open_fleets_and_parts()
  fill_in_part(tab, "valve", fleets: [])
  tab.click("Save part")
  expect tab.is_visible("Tick at least one fleet that uses it.")
  tab.click("Jets")
  tab.click("Save part")
  expect tab.has_text(css("dialog"), "There's already a part called “Valve”.")
  tab.type("Name", "Seal")
  tab.type(rate_field, "1000")
  tab.type("Days to repair", "730")
  tab.click("Save part")
  expect tab.has_text(css("dialog"), "over 10,000 units in repair")
  tab.type("Price in dollars", "0")
  tab.click("Save part")
  expect tab.is_visible("Enter a price from $0.01 to $100,000,000.")
  tab.press("escape")
  expect rows(tab, "parts").size == 3 and tab.is_disabled(undo_button)
}

test "a search finds parts by fleet, and the right one is removed" {
  tab = open_fleets_and_parts()
  tab.type("Search parts", "props")
  wait(1s)
  tab.click("Remove Valve")
  expect rows(tab, "parts") == ["Propeller | Props | $3,000 | 1 | 73 | 0 | 2.0 | 730 | "]
}

test "an edit isn't lost if another tab removes the part meanwhile" {
  tab = open_fleets_and_parts()
  tab.click("Edit Generator")
  tab.type("Spares already owned", "1")
  other = open_tab("/")
  other.click("Fleets and parts")
  other.click("Remove Generator")
  wait(1s)
  tab.click("Save part")
  expect rows(tab, "parts")[2] == "Generator | Jets | $4,000 | 0.1667 | 73 | 1 | 1.0 | 134 | "
}

test "the form forecasts a part as it's typed" {
  tab = open_fleets_and_parts()
  fill_in_part(tab, "", fleets: [])
  expect tab.count(css(".preview li")) == 0
  tab.click("Jets")
  tab.click("Props")
  expect tab.has_text(css(".preview"), "On average 10.0 fail each year, and 2.0 are in repair.")
  expect tab.texts(css(".preview .days"))[..5] == ["730", "414", "198", "79.6", "27.4"]
  expect tab.attribute(css(".preview li:nth-child(2) .bar"), "style") == "height: 2.27rem;"
  tab.type("Spares already owned", "4")
  expect tab.texts(css(".preview .is-owned span")) == ["27.4", "", "4"]
  tab.type(rate_field, "1000")
  tab.type("Days to repair", "730")
  expect tab.is_visible("That's too many failures to forecast.")
}

test "a second space in its name doesn't let a part be entered again" {
  tab = open_fleets_and_parts()
  fill_in_part(tab, "Fuel pump")
  tab.click("Save part")
  fill_in_part(tab, "Fuel  pump", fleets: ["Props"])
  tab.click("Save part")
  expect rows(tab, "parts").count(row => row.starts_with("Fuel pump |")) == 1
  expect tab.has_text(css("dialog"), "There's already a part called “Fuel pump”.")
}

test "saving a part doesn't take back the stock that another tab has entered" {
  tab = open_fleets_and_parts()
  tab.click("Edit Generator")
  tab.type("Price in dollars", "5000")
  other = open_tab("/")
  other.click("Fleets and parts")
  other.click("Edit Generator")
  other.type("Spares already owned", "1")
  other.click("Save part")
  wait(1s)
  tab.click("Save part")
  if tab.count(css("dialog")) > 0 { tab.click("Save part") }
  expect rows(tab, "parts")[0] == "Generator | Jets | $5,000 | 0.1667 | 73 | 1 | 1.0 | 134 | "
}

test "limits are set and cleared in the part's form, and shown in the table" {
  tab = open_fleets_and_parts()
  tab.click("Edit Valve")
  tab.type("Minimum stock", "1,000")
  tab.type("Maximum stock", "1000000")
  tab.click("Save part")
  expect tab.texts(css("#parts th"))[6..8] == ["Min", "Max"]
  expect rows(tab, "parts")[..2] == [
    "Generator | Jets | $4,000 | 0.1667 | 73 | 0 | – | – | 1.0 | 365 | ",
    "Valve | Jets Props | $500 | 0.5 | 73 | 2 | 1,000 | 1,000,000 | 4.0 | 770 | ",
  ]

  tab.click("Edit Valve")
  tab.type("Minimum stock", "")
  tab.click("Save part")
  expect rows(tab, "parts")[1].contains("| 2 | – | 1,000,000 |")
  tab.click(undo_button)
  expect rows(tab, "parts")[1].contains("| 2 | 1,000 | 1,000,000 |")
}

test "a bad limit in the part's form is refused with the reason, and changes nothing" {
  set_time_limit(120s)
  tab = open_fleets_and_parts(limited(crowded_airline(), "Valve", maximum: 12))
  for (part, minimum, reason) in [
    ("Valve", "13", "A minimum stock of 13 would be above the maximum of 12."),
    ("Generator", "2.5", "whole number"),
    ("Generator", "-1", "Enter a whole number from 0 to 1,000,000."),
    ("Generator", "10,001", "The minimums would add up to over 10,000"),
  ] {
    tab.click("Edit {part}")
    tab.type("Minimum stock", minimum)
    tab.click("Save part")
    expect tab.has_text(css("dialog"), reason)
    tab.click("Cancel")
    expect tab.is_disabled(undo_button)
  }
}
