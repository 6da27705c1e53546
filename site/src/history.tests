import json
import test_tabs { css, open_tab, wait }
import ./pages { enter, open_with, toast_undo, undo_button }
import ./samples { with_weightings }

with test_tabs

test "a change can be undone and redone" {
  tab = open_with()
  enter(tab, "Budget", "10000")
  expect tab.is_disabled(undo_button)
  enter(tab, "Budget", "2000")
  enter(tab, "Budget", "3000")
  tab.click(undo_button)
  expect tab.value("Budget") == "2,000"
  tab.press("control+z")
  expect tab.value("Budget") == "10,000"
  tab.click("Redo")
  tab.reload()
  expect tab.value("Budget") == "2,000"
}

test "one sweep of a slider is one step" {
  tab = open_with()
  for weight in 2..=4 { tab.type("Weight of Jets", "{weight}") }
  tab.type("Weight of Props", "2")
  wait(2s)
  tab.type("Weight of Props", "3")
  for expected in ["×4 ×2", "×4 ×1", "×1 ×1"] {
    tab.click(undo_button)
    expect tab.texts(css(".weight")).join(" ") == expected
  }
}

test "a removal's toast undoes it, and goes if something else changes first" {
  tab = open_with(with_weightings([[1, 1], [5, 1]]))
  tab.click("Compare")
  tab.click("Remove 1 to 1")
  tab.click(toast_undo)
  expect tab.texts(css(".trial h2")) == ["1 to 1", "5 to 1"]
  tab.click("Remove 1 to 1")
  expect tab.is_visible("Removed “1 to 1”.")
  enter(tab, "Budget", "2000")
  expect not tab.is_visible("Removed “1 to 1”.")
}

test "two tabs keep each other's changes, and neither can undo the other's" {
  first = open_with()
  second = open_tab("/")
  enter(first, "Budget", "2000")
  second.type("Weight of Jets", "5")
  wait(1s)
  for tab in [first, second] {
    expect tab.value("Budget") == "2,000" and tab.texts(css(".weight")) == ["×5", "×1"]
  }

  expect first.is_disabled(undo_button) and not second.is_disabled(undo_button)
}

test "the last 100 changes can be undone, and no more" {
  set_time_limit(120s)
  tab = open_with()
  for dollars in 1..=101 { enter(tab, "Budget", "{dollars}") }
  for _ in 0..100 { tab.click(undo_button) }
  expect tab.value("Budget") == "1" and tab.is_disabled(undo_button)
}

test "neither Undo nor Redo replaces an airline that this tab hadn't heard of" {
  tab = open_with()
  enter(tab, "Budget", "2000")
  enter(tab, "Budget", "3000")
  tab.click(undo_button)
  entered = json.encode(samples.jets_and_seal())
  tab.store(:local, "airline", entered, is_heard: false)
  tab.click(each(undo_button, "Redo"))
  expect tab.stored(:local, "airline") == entered
}
