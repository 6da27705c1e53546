import test_tabs { BrowserTab, css }
import ./pages { open_fleets_and_parts, rows }

with test_tabs

fn fill(tab: BrowserTab, name: Str, aircraft: Str, hours: Str) {
  tab.type("Name", name)
  tab.type("Aircraft", aircraft)
  tab.type("Hours each flies a year", hours)
  tab.click("Save fleet")
}

test "a new fleet is listed, and gets a slider" {
  tab = open_fleets_and_parts()
  tab.click("Add a fleet")
  fill(tab, " Cargo ", "3", "1500")
  expect tab.texts(css(".fleets small")) == [
    "10 aircraft × 3,000 hours a year · 2 parts",
    "5 aircraft × 2,000 hours a year · 2 parts",
    "3 aircraft × 1,500 hours a year · 0 parts",
  ]
  tab.click("Plan")
  expect tab.value("Weight of Cargo") == "1"
}

test "doubling a fleet's flying doubles the waiting for its own parts" {
  tab = open_fleets_and_parts()
  tab.click("Edit Props")
  expect tab.value("Aircraft") == "5"
  fill(tab, "Props", "10", "2000")
  tab.click("Plan")
  expect rows(tab, "shopping-list")[1].starts_with("Propeller | 0 | 2 | $3,000 | $6,000 | 1,460 →")
}

test "a mistake is explained, and nothing is saved until it's mended" {
  tab = open_fleets_and_parts()
  tab.click("Add a fleet")
  fill(tab, "Cargo", "0", "9000")
  expect tab.is_visible("Enter a whole number from 1 to 2,000.")
  expect tab.is_visible("Enter a whole number from 1 to 8,760.")
  fill(tab, "jets", "3", "1500")
  expect tab.is_visible("There's already a fleet called “Jets”.")
  tab.click("Cancel")
  expect tab.texts(css(".fleets strong")) == ["Jets", "Props"]
  tab.click("Add a fleet")
  expect tab.value("Name") == ""
}

test "once a fleet is removed, the parts that only it used aren't bought" {
  tab = open_fleets_and_parts()
  tab.click("Remove Props")
  tab.click("Plan")
  expect tab.texts(css("#shopping-list tbody tr > :first-child")) == ["Valve", "Generator"]
  tab.click("Undo")
  expect tab.texts(css("#shopping-list tbody tr > :first-child")) == ["Valve", "Propeller"]
}
