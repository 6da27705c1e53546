import test_tabs { role }
import ./pages { enter, open_with, rows }
import ./samples

with test_tabs

test "a budget is tidied up, and kept through a reload" {
  tab = open_with()
  enter(tab, "Budget", "12.5k")
  expect tab.value("Budget") == "12,500"
  tab.reload()
  expect tab.value("Budget") == "12,500" and rows(tab, "shopping-list").size == 3
}

test "a budget that can't be used stays in the field, and changes nothing" {
  typed = each("lots", "-5", "", "10000000001")
  tab = open_with()
  enter(tab, "Budget", typed)
  expect tab.value("Budget") == typed
  expect tab.has_text(role(:alert), "The plan is still for $10,000.")
  enter(tab, "Budget", "10000")
  expect tab.count(role(:alert)) == 0
}

test "the message about a bad budget doesn't move what's being clicked" {
  set_time_limit(120s)
  tab = open_with(samples.with_weightings([[1, 1], [5, 1]]))
  tab.click("Compare")
  before = tab.bounding_box("Use 1 to 1")
  tab.type("Budget", "9000000000000000")
  tab.focus("Use 1 to 1")
  expect tab.count(role(:alert)) == 1 and tab.bounding_box("Use 1 to 1") == before
}
