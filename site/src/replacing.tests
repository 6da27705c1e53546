import json
import test_tabs { BrowserTab, becomes_true, css, open_tab, role, wait }
import ./pages {
  choose_file, expect_headline, last_download, open_fleets_and_parts, open_with, rows, saved,
  toast_undo, undo_button,
}
import ./samples { crowded_airline, jets_and_seal }

with test_tabs

fn names_shown(tab: BrowserTab) -> List<Text> {
  tab.texts(css(".fleets strong")) + rows(tab, "parts").map(row => Text(row.cut('|').0.trim()))
}

test "pressing Load the example and reloading doesn't lose the airline" {
  tab = open_fleets_and_parts(jets_and_seal())
  tab.click("Load the example")
  tab.reload()
  tab.click("Fleets and parts")
  expect names_shown(tab) == ["Jets", "Seal"]
}

fn names_in(airline: Airline) -> List<Text> {
  airline.fleets.map(it => it.name)
    + airline.parts.map(it => it.name)
    + airline.weightings.map(it => it.name)
}

// The screen's text has each button's label in brackets, with its state after a comma.
fn enabled_buttons(tab: BrowserTab) -> List<Text> {
  screen = tab.screen()
  labels = screen.split('[').list()[1..].map(piece => piece.cut(']').0)
  labels.filter(it => not it.ends_with(", disabled")).map(it => it.replace(", on", ""))
}

test "no button, with Enter after it, loses more than the one thing that it names" {
  set_time_limit(5m)
  mine = samples.with_weightings([[5, 1]])
  tab = open_with(mine)
  screen = each("Plan", "Compare", "Fleets and parts")
  tab.click(screen)
  buttons = enabled_buttons(tab).filter(label => tab.count(role(:button, label)) == 1)
  expect buttons.has("How it works")
  for button in buttons {
    tab.store(:local, "airline", json.encode(mine))
    tab.reload()
    tab.click(screen)
    if ["Open a backup", "Import parts from CSV"].has(button) {
      choose_file(tab, button, json.encode(jets_and_seal()))
    } else {
      tab.click(role(:button, button))
    }

    if tab.count(css("dialog")) > 0 { tab.press("enter") }
    kept = names_in(saved(tab))
    expect (button, names_in(mine).filter(it => not kept.has(it) and button != "Remove {it}"))
      == (button, [])
  }
}

const commands = ["Load the example", "Clear everything", "Open a backup"]

// What each of those brings in. Each is written with ids that run from 1.
const replacements = [example_airline, Airline {}, samples.small_airline()]

// The backup is of the small airline.
fn start(tab: BrowserTab, command: Str) {
  if command == "Open a backup" {
    choose_file(tab, command, json.encode(samples.small_airline()))
  } else {
    tab.click(command)
  }
}

fn is_asking(tab: BrowserTab) -> Bool { tab.count(css("dialog")) == 1 }

test "each way to replace the airline says what would go, and offers a backup of it" {
  tab = open_fleets_and_parts(jets_and_seal())
  start(tab, commands[each(0..3)])
  expect tab.has_text(css("dialog"), "Your 1 fleet, 1 part and 0 weightings would go.")
  tab.click(css("dialog button", text: "Save a backup"))
  expect Airline.from_json(last_download(tab)) == jets_and_seal() and is_asking(tab)
  tab.press("escape")
  expect not is_asking(tab)
  tab.reload()
  tab.click("Fleets and parts")
  expect names_shown(tab) == ["Jets", "Seal"]
}

test "Cancel, Escape and Enter don't replace the airline" {
  tab = open_fleets_and_parts(jets_and_seal())
  start(tab, commands[each(0..3)])
  for way in ["Cancel", "escape", "enter"] {
    if way == "Cancel" { tab.click(way) } else { tab.press(way) }
    expect not is_asking(tab) and saved(tab) == jets_and_seal()
    expect tab.is_disabled(undo_button)
    start(tab, "Clear everything")
  }
}

test "going on replaces the airline, and one Undo brings it back" {
  at = each(0..3)
  tab = open_fleets_and_parts(jets_and_seal())
  start(tab, commands[at])
  tab.click("Go on")
  expect saved(tab).numbered_from_one() == replacements[at]
  expect tab.is_visible("There are no parts yet.") == (at == 1) and not is_asking(tab)
  last_id = saved(tab).last_id
  tab.click(undo_button)
  expect names_shown(tab) == ["Jets", "Seal"]
  expect saved(tab) == Airline { ..jets_and_seal(), last_id }
  expect tab.is_disabled(undo_button)
}

test "nothing asks about an empty airline, or the example at any budget" {
  at = each(0..3)
  tab = open_fleets_and_parts(each(Airline {}, Airline { ..example_airline, budget: 5 }))
  start(tab, commands[at])
  expect not is_asking(tab)
  expect saved(tab).numbered_from_one() == replacements[at]
}

test "starting from scratch on the example doesn't ask" {
  tab = open_fleets_and_parts(example_airline)
  tab.click("Start from scratch")
  expect not is_asking(tab) and saved(tab) == Airline { last_id: example_airline.last_id }
}

test "a file that's refused doesn't ask" {
  tab = open_fleets_and_parts(jets_and_seal())
  choose_file(tab, "Open a backup", "\{}")
  expect tab.has_text(css(".toast"), "It isn't a backup from this page.")
  expect not is_asking(tab) and saved(tab) == jets_and_seal()
}

test "clearing asks about an edited example, and about anything that's left of an airline" {
  var edited = example_airline
  edited.parts[0].owned += 1
  whole = samples.with_weightings([[5, 1]])
  bare = Airline { last_id: whole.last_id }
  (airline, counts) = each(
    (edited, "4 fleets, 16 parts and 4 weightings"),
    (Airline { ..bare, fleets: whole.fleets }, "2 fleets, 0 parts and 0 weightings"),
    (Airline { ..bare, parts: whole.parts }, "0 fleets, 3 parts and 0 weightings"),
    (Airline { ..bare, weightings: whole.weightings }, "0 fleets, 0 parts and 1 weighting"),
  )

  tab = open_fleets_and_parts(airline)
  tab.click("Clear everything")
  expect tab.has_text(css("dialog"), "Your {counts} would go.")
}

test "the question before a replacement follows a change in another tab" {
  first = open_fleets_and_parts(samples.small_airline())
  second = open_tab("/")
  first.click("Clear everything")
  second.click("Fleets and parts")
  second.click("Remove Valve")
  wait(1s)
  expect first.has_text(css("dialog"), "Your 2 fleets, 2 parts and 0 weightings would go.")
}

test "a tab that still shows the example asks about an airline that it hadn't heard of" {
  tab = open_fleets_and_parts(example_airline)
  tab.store(:local, "airline", json.encode(jets_and_seal()), is_heard: false)
  tab.click("Start from scratch")
  expect tab.has_text(css("dialog"), "Your 1 fleet, 1 part") and saved(tab) == jets_and_seal()
}

test "clearing asks about an airline that the browser had no room to save" {
  tab = open_fleets_and_parts(example_airline)
  tab.set_storage_full(true)
  tab.click("Remove Generator")
  tab.click("Clear everything")
  expect tab.has_text(css("dialog"), "Your 4 fleets, 15 parts")
}

test "loading the example over itself doesn't ask, and is no step of Undo" {
  set_time_limit(120s)
  tab = open_fleets_and_parts(crowded_airline(50_000))
  tab.click("Load the example")
  tab.click("Go on")
  expect tab.is_visible("Loaded the example.") and tab.count(toast_undo) == 1
  expect tab.has_text(css(".start-afresh"), "This airline is made up.")

  expect becomes_true(1m, () => tab.count(css(".toast")) == 0)
  tab.click("Load the example")
  expect not is_asking(tab) and tab.is_visible("Loaded the example.") and tab.count(toast_undo) == 0

  tab.click(undo_button)
  expect_headline(tab, "$21,600 buys 9 spares")
  tab.press("control+shift+z")
  expect_headline(tab, "$898,900 buys 50 spares")
}

test "opening a backup of just what's there leaves nothing to undo" {
  tab = open_fleets_and_parts(crowded_airline(50_000))
  tab.click("Save a backup")
  choose_file(tab, "Open a backup", last_download(tab))
  tab.click("Go on")
  expect tab.is_visible("Opened “chosen.txt”.")
  expect tab.count(toast_undo) == 0 and tab.is_disabled(undo_button)
}
