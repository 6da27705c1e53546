import json
import test_tabs { BrowserTab, css, wait }
import ./airline { Airline, Part }
import ./money { Price }
import ./pages { enter, open_with }
import ./samples { small_airline, three_fleets }

with test_tabs

// The small airline's chart is $40,000 wide and 2,000 days high.

test "the axes cover the whole curve" {
  tab = open_with()
  expect tab.texts(css(".dollars-tick")) == ["$0", "$10k", "$20k", "$30k", "$40k"]
  expect tab.texts(css(".days-tick")) == ["0", "500", "1,000", "1,500", "2,000"]
  expect tab.texts(css(".legend li")) == ["Jets", "Props"]
}

test "the solid line is the list, and the dashed one goes on past the budget" {
  tab = open_with()
  enter(tab, "Budget", "1200")
  line = "M0.0,67.4 12.5,206.5 25.0,309.8"
  expect tab.attribute(css(".bought-line"), "d") == line
  beyond = tab.attribute(css(".beyond-line"), "d") else ""
  expect beyond.starts_with("{line} 37.5,377.6 50.0,416.8 125.0,574.6")
  expect tab.attribute(css(".budget-line"), "style") == "left: 3%;"
  expect tab.attribute(css(".dot"), "style") == "left: 2.5%; top: 30.98%;"
}

test "each fleet's band and tiles are drawn in its own color" {
  tab = open_with()
  enter(tab, "Budget", "500")
  expect tab.attribute(css(".plot .bought .fleet-1"), "d")
    == "M0.0,67.4 12.5,206.5 12.5,633.0 0.0,528.7Z"
  expect tab.attribute(css(".strip .bought .fleet-0"), "d") == "M0.0,1000.0V250.0H11.0V1000.0Z"
}

// This chart is $5,000 wide and 2,000 days high. One valve takes 1,825 days down to 1,462.46.
test "a third fleet is stacked on the other two" {
  tab = open_with(three_fleets())
  expect tab.attribute(css(".bought-line"), "d") == "M0.0,87.5 100.0,268.8"
  expect tab.attribute(css(".plot .bought .fleet-2"), "d")
    == "M0.0,87.5 100.0,268.8 100.0,415.0 0.0,270.0Z"

  // In floats the top is a hair under 0, which is written as -0.0 and drawn in the same place.
  tile = tab.attribute(css(".strip .bought .fleet-2"), "d") else ""
  expect tile.replace("-0.0", "0.0") == "M0.0,200.0V0.0H98.5V200.0Z"
  expect tab.attribute(css(".division .fleet-2"), "style") == "width: 20%;"
  for layer in [".plot", ".strip"] { expect tab.count(css("{layer} .beyond .fleet-2")) == 1 }
}

test "the faded bands and tiles go on past the budget" {
  tab = open_with()
  enter(tab, "Budget", "0")
  band = tab.attribute(css(".plot .beyond .fleet-0"), "d") else ""
  expect band.starts_with("M0.0,528.7 12.5,633.0 25.0,710.5")

  // This is the first generator, from $8,500 to $12,500.
  tiles = tab.attribute(css(".strip .beyond .fleet-0"), "d") else ""
  expect tiles.contains("M212.5,1000.0V0.0H311.0V1000.0Z")
}

test "with nothing pointed at, the card says what just missed the list" {
  tab = open_with()
  expect tab.texts(css(".readout > *")) == [
    "Next in line",
    "Generator",
    "Going from 0 to 1 in stock costs $4,000 and prevents 231 days a year.",
    "It joins the list at a budget of $12,500.",
  ]
  enter(tab, "Budget", "12500")
  expect tab.texts(css(".readout strong")) == ["Propeller"]
  enter(tab, "Budget", "1m")
  expect tab.is_visible("More money would buy nothing that helps.")
  expect tab.is_visible("Budget is off the chart →")
}

test "the slider moves the budget along the axis that's in view" {
  tab = open_with()
  expect tab.value("Budget on the curve") == "100"
  tab.type("Budget on the curve", "200")
  expect tab.value("Budget") == "20,000"
  tab.click("Zoom in")
  expect tab.texts(css(".dollars-tick")).last() == "$20k"
  tab.type("Budget on the curve", "200")
  expect tab.value("Budget") == "10,000"
}

test "zooming out stops once every useful spare is in view" {
  tab = open_with()
  tab.click("Zoom out")
  expect tab.texts(css(".dollars-tick")).last() == "$80k" and tab.is_disabled("Zoom out")
}

fn point_at_dollars(tab: BrowserTab, dollars: F64) {
  tab.point_at(css(".surface"), tab.bounding_box(css(".surface")).width * dollars / 40_000.0, 150.0)
}

test "pointing reads a spare off the curve, and dragging moves the budget" {
  set_time_limit(120s)
  tab = open_with()
  point_at_dollars(tab, 7000.0)
  expect tab.texts(css(".readout > *")) == [
    "Spare 7 on the list",
    "Propeller",
    "Going from 1 to 2 in stock costs $3,000 and prevents 217 days a year.",
    "$8,500 in all leaves 594 days of waiting.",
  ]
  expect tab.attribute(css(".pointed"), "style") == "left: 13.75%; width: 7.5%;"

  // The generator didn't fit, so this money went on a valve.
  point_at_dollars(tab, 9250.0)
  expect tab.texts(css(".readout > *"))[..2] == ["Spare 9 on the list", "Valve"]
  point_at_dollars(tab, 18_000.0)
  expect tab.texts(css(".readout > *"))[..2] == ["Past the budget", "Generator"]
  expect tab.value("Budget") == "10,000"

  tab.pointer_down()
  point_at_dollars(tab, 30_000.0)
  tab.pointer_up()
  point_at_dollars(tab, 5000.0)
  expect tab.value("Budget") == "30,000"
}

test "a finger on the chart reads it, and leaves the budget alone" {
  set_time_limit(120s)
  tab = open_with()
  tab.finger_down(css(".surface"), tab.bounding_box(css(".surface")).width / 10.0, 150.0)
  tab.finger_up()
  expect tab.texts(css(".readout small")) == ["Spare 5 on the list"]
  expect tab.value("Budget") == "10,000"
}

test "a spare that's bought as a top-up isn't said to be past the budget" {
  set_time_limit(120s)
  tab = open_with()

  // With more money, this valve would come after a generator and a propeller.
  point_at_dollars(tab, 15_750.0)
  expect tab.texts(css(".readout > *"))[..3] == [
    "Spare 8 on the list, as a top-up",
    "Valve",
    "Going from 7 to 8 in stock costs $500 and prevents 18.7 days a year.",
  ]
}

test "the curve's money includes the delivery charge, from the first spare on" {
  set_time_limit(120s)
  tab = open_with(samples.charged(Airline { ..small_airline(), budget: 3200 }, 2000))
  line = "M0.0,67.4 50.0,67.4 62.5,206.5 75.0,309.8"
  expect tab.attribute(css(".bought-line"), "d") == line
  expect (tab.attribute(css(".beyond-line"), "d") else "").starts_with("{line} 87.5,377.6")
  expect tab.attribute(css(".dot"), "style") == "left: 7.5%; top: 30.98%;"
  expect tab.has_text(css(".axis-title"), "starting with the delivery charge")

  point_at_dollars(tab, 2250.0)
  expect tab.is_visible("$2,500 in all leaves 1,587 days of waiting.")
  expect tab.attribute(css(".pointed"), "style") == "left: 5%; width: 1.25%;"
  point_at_dollars(tab, 1000.0)
  expect tab.count(css(".pointed")) == 0
  expect tab.is_visible("It joins the list at a budget of $3,500.")
}

fn switch_to(tab: BrowserTab, other: Airline) {
  tab.store(:local, "airline", json.encode(other))
  wait(1s)
}

fn axis_end(tab: BrowserTab) -> Text {
  tab.texts(css(".dollars-tick")).last() else panic("no axis")
}

test "zooming out works at once, after the curve has shrunk under a close zoom" {
  tab = open_with()
  for _ in 0..9 { tab.click("Zoom in") }
  switch_to(tab, three_fleets())
  expect axis_end(tab) == "$100"
  tab.click("Zoom out")
  expect axis_end(tab) == "$200"
}

// The valves' price sets the curve's reach. A rare part at the highest price makes its tail long.
fn priced(valve_price: Price) -> Airline {
  Airline {
    ..small_airline(),
    parts: [
      Part { ..samples.valve(), price: valve_price },
      Part { ..samples.generator(), price: 100_000_000, failure_rate: 0.0001 },
    ],
  }
}

// Returns how many presses it took.
fn zoom_all_the_way(tab: BrowserTab, button: Str) -> Int {
  var presses = 0
  while not tab.is_disabled(button) {
    before = axis_end(tab)
    tab.click(button)
    expect axis_end(tab) != before
    presses += 1
  }

  presses
}

test "every press of a zoom button moves the axis, whatever curve was zoomed before" {
  set_time_limit(120s)
  prices: [Price; 2] = each([0.01, 100_000_000], [100_000_000, 0.01], [500, 20])
  tab = open_with(priced(prices[0]))
  _ = zoom_all_the_way(tab, each("Zoom in", "Zoom out"))
  switch_to(tab, priced(prices[1]))
  _ = zoom_all_the_way(tab, "Zoom out")
  expect zoom_all_the_way(tab, "Zoom in") > 0 and axis_end(tab) == "$100"
}
