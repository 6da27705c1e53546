import test_tabs { css }
import ./pages { enter, open_with }

with test_tabs

// The small airline's chart is $40,000 wide and 2,000 days high.

test "the axes cover the whole curve" {
  tab = open_with()
  expect tab.texts(css(".dollars-tick")) == ["$0", "$10k", "$20k", "$30k", "$40k"]
  expect tab.texts(css(".days-tick")) == ["0", "500", "1,000", "1,500", "2,000"]
  expect tab.texts(css(".legend li")) == ["Jets", "Props"]
}

test "the solid line is the list, and the dashed one goes on past the budget" {
  tab = open_with()
  enter(tab, "Budget", "1200")
  line = "M0.0,67.4 12.5,206.5 25.0,309.8"
  expect tab.attribute(css(".bought-line"), "d") == line
  beyond = tab.attribute(css(".beyond-line"), "d") else ""
  expect beyond.starts_with("{line} 37.5,377.6 50.0,416.8 125.0,574.6")
  expect tab.attribute(css(".budget-line"), "style") == "left: 3%;"
  expect tab.attribute(css(".dot"), "style") == "left: 2.5%; top: 30.98%;"
}

test "each fleet's band and tiles are drawn in its own color" {
  tab = open_with()
  enter(tab, "Budget", "500")
  expect tab.attribute(css(".plot .bought .fleet-1"), "d")
    == "M0.0,67.4 12.5,206.5 12.5,633.0 0.0,528.7Z"
  expect tab.attribute(css(".strip .bought .fleet-0"), "d") == "M0.0,1000.0V250.0H11.0V1000.0Z"
}
