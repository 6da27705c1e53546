// A form stays with the part or the fleet that it was opened for.
import json
import test_tabs { BrowserTab, css, open_tab, wait }
import ./airline { Airline, Fleet, Part }
import ./pages {
  add_part, begin_limits, choose_file, import_sheet, open_fleets_and_parts, open_with, rows, saved,
  toast_undo, undo_button,
}
import ./samples { crowded_airline, header }
import ./money

with test_tabs

// The second tab has added a seal.
fn open_both() -> (BrowserTab, BrowserTab) {
  (tab, other) = (open_with(crowded_airline(50_000)), open_tab("/"))
  other.click("Fleets and parts")
  add_part(other, "Seal", "5", "1", "40")
  wait(1s)
  (tab, other)
}

fn swap_seal_for_pump(tab: BrowserTab) {
  tab.click(undo_button)
  add_part(tab, "Pump", "2000", "0.01", "10")
  wait(1s)
}

test "limits stay with their part, when another tab undoes it and adds another" {
  (tab, other) = open_both()
  begin_limits(tab, "Seal", minimum: "20")
  swap_seal_for_pump(other)
  expect tab.texts(css("dialog h2")) == ["Limits for Seal"]
  tab.click("Save limits")
  expect rows(tab, "limits") == ["Seal | 0 | 20 | 20 | – | "]
  bought = rows(tab, "shopping-list").map(row => row.split_text(" | ").list()[..3].join(" "))
  expect bought.sorted() == ["Pump 0 2", "Seal 0 20", "Valve 9 9"]
  expect tab.has_text(css(".headline"), "$25,700 buys 31 spares")
}

test "the part's form stays with its part, when another tab undoes it and adds another" {
  (tab, other) = open_both()
  tab.click("Fleets and parts")
  tab.click("Edit Seal")
  tab.type("Spares already owned", "7")
  swap_seal_for_pump(other)
  tab.click("Save part")
  expect tab.count(css("dialog")) == 0
  expect rows(tab, "parts")[2].starts_with("Pump | Jets | $2,000 | 0.01 | 10 | 0 |")
  expect rows(tab, "parts")[3].starts_with("Seal | Jets | $5 | 1 | 40 | 7 |")
}

test "a fleet's form stays with it, when Undo brings back another airline" {
  tab = open_fleets_and_parts(crowded_airline(50_000))
  tab.click("Load the example")
  tab.click("Go on")
  tab.click("Edit Long-haul")
  tab.click(toast_undo)
  expect tab.value("Name") == "Long-haul"
  tab.click("Save fleet")
  expect tab.texts(css(".fleets strong")) == ["Jets", "Long-haul"]
  expect tab.texts(css(".fleets small"))
    == ["15 aircraft × 3,000 hours a year · 2 parts", "8 aircraft × 4,600 hours a year · 0 parts"]
}

test "a form follows its part through a new name, and a namesake isn't its part" {
  (tab, other) = open_both()
  begin_limits(tab, "Seal", minimum: "20")
  other.click("Edit Seal")
  pages.enter(other, "Name", "Gasket")
  add_part(other, "Seal", "2000", "0.01", "10")
  wait(1s)
  tab.click("Save limits")
  expect rows(tab, "limits") == ["Gasket | 0 | 20 | 20 | – | "]
}

test "after a backup is opened, a form says that its name is taken" {
  (tab, other) = open_both()
  other.click("Save a backup")
  other.click("Remove Valve")
  begin_limits(tab, "Seal", minimum: "20")
  choose_file(other, "Open a backup", pages.last_download(other))
  other.click("Go on")
  wait(1s)
  tab.click("Save limits")
  expect tab.has_text(css("dialog"), "There's already a part called “Seal”.")
  expect saved(tab).parts.all(part => not part.has_limit())
}

test "a form stays with its part in a tab that hasn't heard of the change" {
  (tab, other) = (open_with(crowded_airline()), open_tab("/", browser: "other"))
  other.store(:local, "airline", json.encode(crowded_airline()))
  other.click("Fleets and parts")
  add_part(other, "Seal", "5", "1", "40")
  tab.store(:local, "airline", other.stored(:local, "airline"))
  begin_limits(tab, "Seal", minimum: "20")
  swap_seal_for_pump(other)
  tab.store(:local, "airline", other.stored(:local, "airline"), is_heard: false)
  tab.click("Save limits")
  expect rows(tab, "limits") == ["Seal | 0 | 20 | 20 | – | "] and saved(tab).parts.size == 4
}

type Form = limits | part | fleet

// With `true`, what's added has a name that the example has too.
type Step =
  | add_part(Bool)
  | add_fleet(Bool)
  | remove_part
  | remove_fleet
  | undo
  | redo
  | example
  | clear
  | backup

type Steps = List<Step> where it.size <= 4

// Whatever a step makes up has `mark` as its price or its hours. So the test can tell any two
// parts or fleets apart, without the page's ids.
fn take_step(tab: BrowserTab, step: Step, mark: Int) {
  current = saved(tab)
  match step {
    :add_part(is_known) => {
      name = if is_known { "Generator" } else { "Seal" }
      if current.parts.any(it => it.name == name) { return }
      fleet = current.fleets.last()?.name else ""
      import_sheet(tab, "{header}{name},{mark},1,40,0,{fleet}")
    }
    :add_fleet(is_known) => {
      name = if is_known { "Freighters" } else { "Props" }
      if current.fleets.any(it => it.name == name) { return }
      tab.click("Add a fleet")
      tab.type("Name", name)
      tab.type("Aircraft", "1")
      pages.enter(tab, "Hours each flies a year", "{mark}")
    }
    :remove_part => if current.parts.last() is some(last) { tab.click("Remove {last.name}") }
    :remove_fleet => if current.fleets.last() is some(last) { tab.click("Remove {last.name}") }
    :undo => if tab.is_enabled(undo_button) { tab.click(undo_button) }
    :redo => if tab.is_enabled("Redo") { tab.click("Redo") }
    :example => tab.click("Load the example")
    :clear => tab.click("Clear everything")
    :backup => {
      var backup = crowded_airline()
      backup.fleets[0].hours = airline.YearlyHours(mark)
      for edit part in backup.parts { part.price = money.Price(money.Usd.units(100 * mark)) }
      choose_file(tab, "Open a backup", json.encode(backup))
    }
  }

  if tab.is_visible("Go on") { tab.click("Go on") }
}

fn is_fleet(fleet: Fleet, opened: Fleet) -> Bool {
  (fleet.name, fleet.hours) == (opened.name, opened.hours)
}

fn is_part(part: Part, opened: Part) -> Bool {
  (part.name, part.price, part.owned) == (opened.name, opened.price, opened.owned)
}

fn fleets_of(part: Part, within: Airline) -> List<Fleet> {
  within.fleets.filter(it => part.fleets.has(it.id))
}

// A form's first Save may stop to show what has changed.
fn save_form(tab: BrowserTab, form: Form) {
  for _ in 0..2 {
    if tab.count(css("dialog")) > 0 { tab.click("Save {form.name}") }
  }
}

fn expect_fleet_saved(opened: Fleet, before: Airline, after: Airline) {
  others = before.fleets.filter(it => not is_fleet(it, opened))
  expect after.fleets.filter(it => not is_fleet(it, opened)) == others
  expect after.parts == before.parts
  if others.any(it => it.name == opened.name) {
    expect after == before
  } else {
    expect after.fleets.filter(it => is_fleet(it, opened)).map(it => Int(it.aircraft)) == [7]
  }
}

fn expect_part_saved(form: Form, start: Airline, opened: Part, before: Airline, after: Airline) {
  others = before.parts.filter(it => not is_part(it, opened))
  expect after.parts.filter(it => not is_part(it, opened)) == others
  expect after.fleets == before.fleets

  // If it has gone, it comes back with those of its own fleets that are still there.
  fleets = match before.parts.first_where(it => is_part(it, opened)) {
    some(kept) => fleets_of(kept, before)
    none => before.fleets.filter(fleet => fleets_of(opened, start).any(it => is_fleet(fleet, it)))
  }

  if others.any(it => it.name == opened.name) or form == :part and fleets.is_empty() {
    expect after == before
  } else {
    subjects = after.parts.filter(it => is_part(it, opened))
    expect subjects.map(it => (it.minimum, fleets_of(it, after))) == [(some(7), fleets)]
  }
}

// Another tab takes some steps, this one opens a form for the last part or fleet, and the other
// goes on.
fn expect_form_stays(form: Form, earlier: [Step], meanwhile: [Step]) {
  (tab, other) = (open_with(crowded_airline()), open_tab("/"))
  other.click("Fleets and parts")
  for at, step in earlier { take_step(other, step, 10 + at) }
  wait(1s)
  start = saved(tab)
  ([.., fleet], [.., part]) = (start.fleets, start.parts) else return
  if form == :limits {
    begin_limits(tab, part.name, minimum: "7")
  } else {
    tab.click("Fleets and parts")
    tab.click("Edit {if form == :part { part.name } else { fleet.name }}")
    tab.type(if form == :part { "Minimum stock" } else { "Aircraft" }, "7")
  }

  for at, step in meanwhile {
    // Two loads of the example would have the same marks.
    if step != :example or not earlier.has(:example) { take_step(other, step, 20 + at) }
  }

  wait(1s)
  before = saved(tab)
  save_form(tab, form)
  if form == :fleet {
    expect_fleet_saved(fleet, before, saved(tab))
  } else {
    expect_part_saved(form, start, part, before, saved(tab))
  }
}

test "a form saves onto its own part or fleet alone, whatever another tab does" (
  form: Form,
  earlier: Steps,
  meanwhile: Steps,
) {
  set_time_limit(5m)
  expect_form_stays(form, earlier, meanwhile)
}

// Drawn steps seldom go deep, so these are the ways to lose a subject and get it back or reuse it.
const upheavals: List<List<Step>> = [
  [:clear],
  [:backup],
  [:example, :undo],
  [:undo, :undo, :redo, :redo],
  [:undo, :undo, :add_part(true), :add_fleet(true), :add_part(false)],
  [:undo, :undo, :add_fleet(false), :add_part(false)],
]

test "a form saves onto its own part or fleet through each way of undoing or replacing the airline" {
  set_time_limit(5m)
  expect_form_stays(
    each(Form.limits, Form.part, Form.fleet),
    [:add_fleet(false), :add_part(false)],
    upheavals[each(0..upheavals.size)],
  )
}
