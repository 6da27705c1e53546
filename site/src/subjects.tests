// A form stays with the part or the fleet that it was opened for.
import test_tabs { BrowserTab, css, open_tab, wait }
import ./pages { add_part, begin_limits, open_with, rows }
import ./samples { crowded_airline }

with test_tabs

const undo_button = "Undo the last change"

// The second tab has added a seal.
fn open_both() -> (BrowserTab, BrowserTab) {
  (tab, other) = (open_with(crowded_airline(50_000)), open_tab("/"))
  other.click("Fleets and parts")
  add_part(other, "Seal", "5", "1", "40")
  wait(1s)
  (tab, other)
}

fn swap_seal_for_pump(tab: BrowserTab) {
  tab.click(undo_button)
  add_part(tab, "Pump", "2000", "0.01", "10")
  wait(1s)
}

test "limits stay with their part, when another tab undoes it and adds another" {
  (tab, other) = open_both()
  begin_limits(tab, "Seal", minimum: "20")
  swap_seal_for_pump(other)
  expect tab.texts(css("dialog h2")) == ["Limits for Seal"]
  tab.click("Save limits")
  expect rows(tab, "limits") == ["Seal | 0 | 20 | 20 | – | "]
  bought = rows(tab, "shopping-list").map(row => row.split_text(" | ").list()[..3].join(" "))
  expect bought.sorted() == ["Pump 0 2", "Seal 0 20", "Valve 9 9"]
  expect tab.has_text(css(".headline"), "$25,700 buys 31 spares")
}

test "so does the part's form" {
  (tab, other) = open_both()
  tab.click("Fleets and parts")
  tab.click("Edit Seal")
  tab.type("Spares already owned", "7")
  swap_seal_for_pump(other)
  tab.click("Save part")
  expect tab.count(css("dialog")) == 0
  expect rows(tab, "parts")[2].starts_with("Pump | Jets | $2,000 | 0.01 | 10 | 0 |")
  expect rows(tab, "parts")[3].starts_with("Seal | Jets | $5 | 1 | 40 | 7 |")
}

test "a fleet's form stays with it, when Undo brings back another airline" {
  tab = open_with(crowded_airline(50_000))
  tab.click("Fleets and parts")
  tab.click("Load the example")
  tab.click("Go on")
  tab.click("Edit Long-haul")
  tab.click(css(".toast button", text: "Undo"))
  expect tab.value("Name") == "Long-haul"
  tab.click("Save fleet")
  expect tab.texts(css(".fleets strong")) == ["Jets", "Long-haul"]
  expect tab.texts(css(".fleets small"))
    == ["15 aircraft × 3,000 hours a year · 2 parts", "8 aircraft × 4,600 hours a year · 0 parts"]
}
