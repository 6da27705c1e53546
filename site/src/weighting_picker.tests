import test_tabs { css }
import ./pages { enter, open_with, undo_button }
import ./samples { with_weightings }

with test_tabs

const name_field = "Name for these weights"

test "a saved weighting is brought back by its button" {
  tab = open_with()
  enter(tab, name_field, "Even")
  tab.type("Weight of Jets", "5")
  expect tab.count(css(".chips [aria-pressed=true]")) == 0
  enter(tab, name_field, " Jets first ")
  expect tab.texts(css(".chips [aria-pressed=true]")) == ["Jets first"]
  tab.click("Even")
  expect tab.texts(css(".weight")) == ["×1", "×1"]
  tab.click("Jets first")
  expect tab.texts(css(".weight")) == ["×5", "×1"]
}

test "the button warns before a name is used again" {
  tab = open_with()
  enter(tab, name_field, "Summer")
  tab.type("Weight of Props", "4")
  tab.type(name_field, "summer")
  tab.click("Replace")
  expect tab.texts(css(".chips button")) == ["Summer"]
  expect tab.attribute("Summer", "aria-pressed") == "true"
}

test "a weighting needs a name" {
  tab = open_with()
  enter(tab, name_field, "  ")
  expect tab.is_disabled("Save") and tab.count(css(".chips button")) == 0
}

test "a name that's been typed outlasts a slider's passing through a saved weighting" {
  tab = open_with(with_weightings([[3, 1]]))
  tab.type("Weight of Jets", "2")
  tab.type(name_field, "Jets first")
  for weight in ["3", "4"] { tab.type("Weight of Jets", weight) }
  expect tab.value(name_field) == "Jets first"
}

test "a name stays until it's saved, whatever takes its form away meanwhile" {
  tab = open_with(with_weightings([[3, 1]]))
  tab.type("Weight of Jets", "2")
  tab.type(name_field, "Jets first")
  tab.click(each("3 to 1", undo_button, "Compare", "Fleets and parts"))
  expect not tab.is_visible(name_field)
  tab.click("Plan")
  tab.type("Weight of Jets", "4")
  expect tab.is_visible(name_field) and tab.value(name_field) == "Jets first"

  tab.click("Save")
  tab.type("Weight of Jets", "5")
  expect tab.value(name_field) == "" and tab.texts(css(".chips button")) == ["3 to 1", "Jets first"]
}
