import test_tabs { css }
import ./pages { enter, open_with, rows }

with test_tabs

test "each fleet shows its money and its waiting" {
  tab = open_with()
  expect tab.texts(css(".fleet .money")) == ["Gets $3,000", "Gets $7,000"]
  expect tab.texts(css(".fleet .days")) == ["Waits 943 → 366 days", "Waits 923 → 198 days"]
}

test "weighting the jets moves money to them, and is kept" {
  tab = open_with()
  tab.type("Weight of Jets", "5")
  tab.reload()
  expect tab.texts(css(".weight")) == ["×5", "×1"]
  expect tab.texts(css(".fleet .money")) == ["Gets $6,250", "Gets $3,750"]
  expect tab.texts(css(".fleet .days")) == ["Waits 943 → 144 days", "Waits 923 → 417 days"]
  expect rows(tab, "shopping-list")[1] == "Generator | 0 | 1 | $4,000 | $4,000 | 365 → 134"
}

test "the bar leaves room for what isn't spent" {
  tab = open_with()
  enter(tab, "Budget", "800")
  expect tab.attribute(css(".division .fleet-0"), "style") == "width: 46.88%;"
  expect tab.attribute(css(".division .fleet-1"), "style") == "width: 15.63%;"
}

test "with every weight at 0, the page says what to do" {
  tab = open_with()
  tab.type("Weight of Jets", "0")
  tab.type("Weight of Props", "0")
  expect tab.is_visible("Give at least one fleet a weight above 0.")
}
