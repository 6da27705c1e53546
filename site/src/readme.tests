// The example in README.md, step by step.
import test_tabs { css, open_tab }
import ./pages { add_part, enter, fill_in_part, last_download, rows }

with test_tabs

test "the README's example goes from an empty airline to a downloaded list" {
  set_time_limit(120s)
  tab = open_tab("/")
  tab.click("Fleets and parts")
  tab.click("Start from scratch")

  tab.click("Add a fleet")
  tab.type("Name", "Jets")
  tab.type("Aircraft", "15")
  tab.type("Hours each flies a year", "3000")
  tab.click("Save fleet")

  add_part(tab, "Generator", "96000", "0.13", "55")
  fill_in_part(tab, "Valve", price: "2400", rate: "0.95", days: "40")
  tab.type("Spares already owned", "9")
  tab.click("Save part")

  tab.click("Plan")
  enter(tab, "Budget", "120,000")
  expect tab.texts(css(".headline > *")) == [
    "$117,600 buys 10 spares and cuts waiting by 68%",
    "From 335 days a year to 108, with $2,400 left over.",
  ]
  expect rows(tab, "shopping-list") == [
    "Valve | 9 | 9 | $2,400 | $21,600 | 13.0 → <0.1",
    "Generator | 0 | 1 | $96,000 | $96,000 | 322 → 108",
  ]

  tab.click("Download the list")
  expect tab.downloads().map(file => file.name) == ["shopping-list.csv"]
  expect last_download(tab).lines() == [
    "part,quantity,price,cost",
    "Generator,1,96000.00,96000.00",
    "Valve,9,2400.00,21600.00",
  ]
}
