// The offer and the minimums' warning, which stick in view over the chart.
import test_tabs { BrowserTab, css, open_tab }
import ./pages { Point, enter, open_phone, rows, scroll_to, scrolled, stroke }

with test_tabs

fn open_sized(width: Int, height: Int, is_touch: Bool) -> BrowserTab {
  if is_touch { return open_phone(width, height) }
  tab = open_tab("/")
  tab.resize(width, height)
  tab
}

// Presses whatever is drawn there, with no scrolling.
fn press_at(tab: BrowserTab, point: Point, is_touch: Bool) {
  if is_touch { return stroke(tab, point, []) }
  tab.point_at(css("body"), point.x, point.y + scrolled(tab))
  tab.pointer_down()
  tab.pointer_up()
}

test "on a short screen, the offer's button sets its minimum and leaves the budget" {
  set_time_limit(120s)
  (width, height, is_touch) = each((844, 315, true), (360, 500, true), (683, 325, false))
  tab = open_sized(width, height, is_touch)
  enter(tab, "Budget", "800k")
  scroll_to(tab, 0.0)
  button = tab.bounding_box("Set that minimum")
  press_at(
    tab,
    Point { x: button.x + button.width / 2.0, y: button.y + button.height / 2.0 },
    is_touch,
  )
  expect tab.value("Budget") == "800,000" and tab.has_text(css("#limits"), "Generator")
  expect rows(tab, "limits") == ["Generator | 1 | 1 | 2 | – | "]
  expect tab.has_text(css(".headline"), "$799,000 buys 48 spares")
    and tab.has_text(css(".headline"), "a year to 1,886,")
}

// The example, with its offer or else with a warning.
fn advise(tab: BrowserTab, is_warning: Bool) {
  if is_warning { pages.set_limits(tab, "Generator", minimum: "20") }
  enter(tab, "Budget", "800k")
  expect tab.count(css(if is_warning { ".short-warning" } else { ".offer" })) == 1
}

// The advice is taller than a step of the scrolling, and the points are closer together than the
// handle is high.
test "the offer and the warning are on top of the chart, at any size and scroll position" {
  set_time_limit(5m)
  (width, height) = each((844, 315), (320, 420), (1024, 280))
  tab = open_sized(width, height, false)
  advise(tab, each(false, true))
  for y in 0..500 by 50 {
    scroll_to(tab, F64(y))
    (box, top) = (tab.bounding_box(css(".advice")), scrolled(tab))
    for down in 1..box.height.to_int_clamped() by 20 {
      if box.y + F64(down) >= F64(height) { break }
      for right in [1.0, box.width - 30.0] {
        tab.point_at(css("body"), box.x + right, top + box.y + F64(down))
        expect (y, right, down, tab.count(css(".advice:hover"))) == (y, right, down, 1)
      }
    }
  }
}

// A browser gives a tap on plain words to any control that's near them.
test "a tap on the top edge of the offer or the warning doesn't go to the chart above it" {
  set_time_limit(5m)
  tab = open_phone(844, 280)
  advise(tab, each(false, true))
  for control in ["Zoom in", "Zoom out", css(".surface")] {
    scroll_to(tab, 0.0)
    (near, edge) = (tab.bounding_box(control), tab.bounding_box(css(".advice")).y)
    scroll_to(tab, near.y + 36.0 - edge)
    expect edge.is_near(tab.bounding_box(control).y + 36.0, 1.0)
    before = tab.texts(css(".chart"))
    stroke(tab, Point { x: near.x + near.width / 2.0, y: edge + 1.0 }, [])
    expect (control, tab.texts(css(".chart"))) == (control, before)
  }
}
