import test_tabs { css, open_tab, role }
import ./pages { enter, open_fleets_and_parts, open_with, rate_field, rows }
import ./samples

with test_tabs

test "a first visit opens with an example that has something to buy" {
  tab = open_tab("/")
  expect tab.value("Budget") == "900,000"
  expect tab.has_text(css("#shopping-list"), "Bleed air valve")
  expect tab.count(css(".example-note")) == 1 and open_with().count(css(".example-note")) == 0
}

test "a buyer starts from nothing, and gets a list" {
  tab = open_tab("/")
  tab.click("enter your own")
  tab.click("Start from scratch")
  expect tab.is_disabled("Add a part")
  tab.click("Compare")
  tab.click("Enter fleets and parts")

  tab.click("Add a fleet")
  tab.type("Name", "Props")
  tab.type("Aircraft", "5")
  enter(tab, "Hours each flies a year", "2000")

  tab.click("Add a part")
  tab.click("Props")
  tab.type("Name", "Propeller")
  tab.type("Price in dollars", "3000")
  tab.type(rate_field, "1")
  enter(tab, "Days to repair", "73")

  tab.click("Plan")
  enter(tab, "Budget", "7k")
  expect rows(tab, "shopping-list") == ["Propeller | 0 | 2 | $3,000 | $6,000 | 730 → 198"]
}

test "saved data that's damaged is reported, and isn't erased" {
  tab = open_tab("/")
  tab.store(:local, "airline", "\{damaged")
  tab.reload()
  expect tab.has_text(role(:alert), "couldn't be read")
  enter(tab, "Budget", "5000")
  expect tab.count(role(:alert)) == 1 and tab.stored(:local, "airline.unread") == "\{damaged"
}

test "the help opens and closes" {
  tab = open_tab("/")
  tab.click(role(:button, "How it works"))
  expect tab.has_text(role(:dialog), "Parts fail at random.")
  expect tab.has_text(role(:dialog), "Limits overrule the list.")
  expect tab.has_text(role(:dialog), "An order pays for delivery once.")
  expect tab.has_text(role(:dialog), "Another combination can be far better.")
  expect tab.has_text(role(:dialog), "overstates a small fleet that's badly short.")
  tab.click("Close")
  expect tab.count(role(:dialog)) == 0
}

test "nothing that's clicked or typed makes the page panic" {
  set_time_limit(5m)
  tab = open_with(
    each(samples.small_airline(), samples.limited(samples.crowded_airline(), "Valve", maximum: 14))
  )
  tab.click(each("Plan", "Fleets and parts"))
  tab.run_random_steps(80)
}

test "nothing that's clicked or typed makes the page panic when there's a delivery charge" {
  set_time_limit(5m)
  tab = open_with(
    samples.charged(samples.with_weightings([[1, 1], [5, 1]]), each(750.50, 1_000_000))
  )
  tab.run_random_steps(40)
}

test "every screen fits a phone, and a small laptop" {
  set_time_limit(120s)
  tab = open_tab("/")
  enter(tab, "Delivery charge", each("", "123,456.78"))
  for width in [360, 1024] {
    tab.resize(width, 800)
    for screen in ["Compare", "Fleets and parts", "Plan"] {
      tab.click(screen)
      expect not tab.overflows_horizontally(css("html"))
    }
  }
}

test "the empty plan doesn't offer to load the example over parts that have been entered" {
  tab = open_fleets_and_parts()
  tab.click("Remove Jets")
  tab.click("Remove Props")
  tab.click("Plan")
  expect tab.is_visible("There's nothing to plan yet") and not tab.is_visible("Load the example")
}

test "an empty screen offers the example just when there's nothing to lose" {
  var entered = samples.with_weightings([[5, 1]])
  (has_fleets, has_parts) = each((false, false), (false, true), (true, false))
  has_weightings = each(false, true)
  if not has_fleets {
    for id in [samples.jets, samples.props] { entered.remove_fleet(id) }
  }

  if not has_parts { entered.parts.clear() }
  if not has_weightings { entered.weightings.clear() }

  tab = open_with(entered)
  for screen in ["Compare", "Plan"] {
    tab.click(screen)
    expect tab.is_visible("Load the example") == not (has_fleets or has_parts or has_weightings)
  }
}

test "every tooltip is on something that the keyboard reaches" {
  tab = open_tab("/")
  tab.click(each("Plan", "Compare", "Fleets and parts"))
  expect tab.count(css("button[data-tip]")) > 0

  // The budget's bar is let off, since each fleet's money is written beside its slider.
  expect tab.count(css("[data-tip]:not(button)")) == tab.count(css(".division > [data-tip]"))
}
