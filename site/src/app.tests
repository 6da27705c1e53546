import test_tabs { css, open_tab }

with test_tabs

test "a first visit opens with an example that has something to buy" {
  tab = open_tab("/")
  expect tab.value("Budget") == "900,000"
  expect tab.has_text(css("#shopping-list"), "Bleed air valve")
}
