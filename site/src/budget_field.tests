import test_tabs { css, open_tab, role, wait }
import ./pages { enter, open_with, rows, undo_button }
import ./samples { charged, crowded_airline }

with test_tabs

test "a budget is tidied up, and kept through a reload" {
  tab = open_with()
  enter(tab, "Budget", "12.5k")
  expect tab.value("Budget") == "12,500"
  tab.reload()
  expect tab.value("Budget") == "12,500" and rows(tab, "shopping-list").size == 3
}

test "a budget that can't be used stays in the field, and changes nothing" {
  typed = each("lots", "-5", "", "10000000001")
  tab = open_with()
  enter(tab, "Budget", typed)
  expect tab.value("Budget") == typed
  expect tab.has_text(role(:alert), "The plan is still for $10,000.")
  enter(tab, "Budget", "10000")
  expect tab.count(role(:alert)) == 0
}

test "the message about a bad budget doesn't move what's being clicked" {
  set_time_limit(120s)
  tab = open_with(samples.with_weightings([[1, 1], [5, 1]]))
  tab.click("Compare")
  before = tab.bounding_box("Use 1 to 1")
  tab.type("Budget", "9000000000000000")
  tab.focus("Use 1 to 1")
  expect tab.count(role(:alert)) == 1 and tab.bounding_box("Use 1 to 1") == before
}

const charge_field = "Delivery charge"

test "a charge is added to the example, which stays made up, and one Undo takes it off" {
  tab = open_tab("/")
  shares = tab.texts(css(".fleet .money"))
  expect tab.value(charge_field) == "0"
  enter(tab, charge_field, "1k")
  expect tab.value(charge_field) == "1,000"
  expect tab.texts(css(".headline > *")) == [
    "$899,900 buys 50 spares and cuts waiting by 76%",
    "From 6,702 days a year to 1,631, with $100 left over. The cost includes the $1,000 delivery charge.",
  ]
  expect tab.texts(css(".fleet .money")) == shares
  expect tab.has_text(css(".example-note"), "The airline is made up")

  tab.click(undo_button)
  expect tab.has_text(css(".headline"), "$898,900 buys 50") and tab.value(charge_field) == "0"
  expect tab.is_disabled(undo_button)
}

test "a charge that can't be used is refused with the reason, and changes nothing" {
  typed = each("-5", "free", "10.005", "1,000,000.01")
  tab = open_with(charged(crowded_airline(50_000), 500))
  enter(tab, charge_field, typed)
  expect tab.value(charge_field) == typed
  expect tab.texts(role(:alert)) == [
    "Enter an amount from $0 to $1,000,000 in whole cents, such as 750.50 or 1k. The charge is still $500.",
  ]
  expect tab.has_text(css(".headline"), "$22,100 buys 9") and tab.is_disabled(undo_button)
  enter(tab, charge_field, "")
  expect tab.count(role(:alert)) == 0 and tab.has_text(css(".headline"), "$21,600 buys 9")
}

test "blanking a charge of $0 is no step of Undo" {
  tab = open_with()
  enter(tab, charge_field, "")
  expect tab.count(role(:alert)) == 0 and tab.is_disabled(undo_button)
}

test "one tab's charge and another's budget are both kept, and replace a mistake" {
  (tab, other) = (open_with(), open_tab("/"))
  enter(tab, charge_field, "free")
  enter(other, charge_field, "250")
  enter(tab, "Budget", "2000")
  wait(1s)
  for it in [tab, other] {
    expect (it.value("Budget"), it.value(charge_field)) == ("2,000", "250")
    expect it.has_text(css(".headline"), "$1,750 buys 3") and it.count(role(:alert)) == 0
  }
}
