// A form that's open while the record is changed from somewhere else.
import json
import test_tabs { BrowserTab, css, open_tab, wait }
import ./airline { Airline }
import ./pages { open_with }

with test_tabs

// A field and what's typed in it. A checkbox has no text, and is clicked.
data Entry { field: Str, text: Str? }

fn fill(tab: BrowserTab, entry: Entry) {
  if entry.text is some(text) { tab.type(entry.field, text) } else { tab.click(entry.field) }
}

fn begin(tab: BrowserTab, record: Str, entry: Entry) {
  tab.click("Fleets and parts")
  tab.click("Edit {record}")
  fill(tab, entry)
}

fn saved(tab: BrowserTab) -> Airline {
  json.decode<Airline>(tab.stored(:local, "airline") else panic("nothing is saved"))
}

// Two tabs each change a different field, and the result is as if one form had changed both.
fn expect_both_kept(record: Str, button: Str, mine: Entry, theirs: Entry) {
  alone = open_with()
  begin(alone, record, mine)
  fill(alone, theirs)
  alone.click(button)
  both = saved(alone)
  alone.close()

  (tab, other) = (open_with(), open_tab("/"))
  begin(tab, record, mine)
  begin(other, record, theirs)
  other.click(button)
  wait(1s)
  tab.click(button)
  if tab.count(css("dialog")) > 0 { tab.click(button) }
  expect saved(tab) == both
}

const part_entries = [
  Entry { field: "Name", text: "Starter" },
  Entry { field: "Price in dollars", text: "5000" },
  Entry { field: "Spares already owned", text: "3" },
  Entry { field: "Failures per 1,000 flight hours", text: "0.2" },
  Entry { field: "Days to repair", text: "30" },
  Entry { field: "Props", text: none },
]

const fleet_entries = [
  Entry { field: "Name", text: "Wide-bodies" },
  Entry { field: "Aircraft", text: "12" },
  Entry { field: "Hours each flies a year", text: "2500" },
]

test "a part keeps both tabs' changes, whichever fields they're in" {
  set_time_limit(120s)
  (mine, theirs) = (each(0..6), each(0..6))
  if mine == theirs { return }
  expect_both_kept("Generator", "Save part", part_entries[mine], part_entries[theirs])
}

test "a fleet keeps both tabs' changes, whichever fields they're in" {
  set_time_limit(120s)
  (mine, theirs) = (each(0..3), each(0..3))
  if mine == theirs { return }
  expect_both_kept("Jets", "Save fleet", fleet_entries[mine], fleet_entries[theirs])
}
