// A form that's open while the record is changed from somewhere else.
import test_tabs { BrowserTab, css, open_tab, wait }
import ./pages { open_with, rate_field, saved }

with test_tabs

// A field and what's typed in it. A checkbox has no text, and is clicked.
data Entry { field: Str, text: Str? }

fn begin(tab: BrowserTab, record: Str, entries: [Entry]) {
  tab.click("Fleets and parts")
  tab.click("Edit {record}")
  for entry in entries {
    if entry.text is some(text) { tab.type(entry.field, text) } else { tab.click(entry.field) }
  }
}

// One tab changes one field and another tab the rest. The result is as if one form had changed all.
fn expect_all_kept(record: Str, button: Str, entries: [Entry], mine: Entry) {
  alone = open_with()
  begin(alone, record, entries)
  alone.click(button)
  expected = saved(alone)
  alone.close()

  (tab, other) = (open_with(), open_tab("/"))
  begin(tab, record, [mine])
  begin(other, record, entries.filter(it => it != mine))
  other.click(button)
  wait(1s)
  tab.click(button)
  if tab.count(css("dialog")) > 0 { tab.click(button) }
  expect saved(tab) == expected
}

const part_entries = [
  Entry { field: "Name", text: "Starter" },
  Entry { field: "Price in dollars", text: "5000" },
  Entry { field: "Spares already owned", text: "3" },
  Entry { field: rate_field, text: "0.2" },
  Entry { field: "Days to repair", text: "30" },
  Entry { field: "Minimum stock", text: "4" },
  Entry { field: "Maximum stock", text: "6" },
  Entry { field: "Props", text: none },
]

const fleet_entries = [
  Entry { field: "Name", text: "Wide-bodies" },
  Entry { field: "Aircraft", text: "12" },
  Entry { field: "Hours each flies a year", text: "2500" },
]

test "a part keeps both tabs' changes, whichever fields they're in" {
  set_time_limit(120s)
  expect_all_kept("Generator", "Save part", part_entries, part_entries[each(0..8)])
}

test "a fleet keeps both tabs' changes, whichever fields they're in" {
  set_time_limit(120s)
  expect_all_kept("Jets", "Save fleet", fleet_entries, fleet_entries[each(0..3)])
}

test "if both tabs change one field, the later is asked before it's saved" {
  set_time_limit(120s)
  (tab, other) = (open_with(), open_tab("/"))
  begin(tab, "Valve", [Entry { field: "Spares already owned", text: "5" }])
  begin(other, "Valve", [Entry { field: "Spares already owned", text: "7" }])
  other.click("Save part")
  wait(1s)
  tab.click("Save part")
  expect saved(tab).parts[1].owned == 7
  expect tab.has_text(css("dialog"), "This changed to “7” while you were editing.")
  (answer, owned) = each(("Keep mine", 5), ("Use theirs", 7))
  tab.click(answer)
  tab.click("Save part")
  expect saved(tab).parts[1].owned == owned and tab.count(css("dialog")) == 0
}
