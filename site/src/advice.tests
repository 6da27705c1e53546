// The offer and the minimums' warning, which stick in view over the chart.
import test_tabs { BrowserTab, css, open_tab }
import ./pages { Point, enter, open_phone, rows, scroll_to, scrolled, stroke }

with test_tabs

fn open_sized(width: Int, height: Int, is_touch: Bool) -> BrowserTab {
  if is_touch { return open_phone(width, height) }
  tab = open_tab("/")
  tab.resize(width, height)
  tab
}

// Presses whatever is drawn there, with no scrolling.
fn press_at(tab: BrowserTab, point: Point, is_touch: Bool) {
  if is_touch { return stroke(tab, point, []) }
  tab.point_at(css("body"), point.x, point.y + scrolled(tab))
  tab.pointer_down()
  tab.pointer_up()
}

test "on a short screen, the offer's button sets its minimum and leaves the budget" {
  set_time_limit(120s)
  (width, height, is_touch) = each((844, 315, true), (360, 500, true), (683, 325, false))
  tab = open_sized(width, height, is_touch)
  enter(tab, "Budget", "800k")
  scroll_to(tab, 0.0)
  button = tab.bounding_box("Set that minimum")
  press_at(
    tab,
    Point { x: button.x + button.width / 2.0, y: button.y + button.height / 2.0 },
    is_touch,
  )
  expect tab.value("Budget") == "800,000" and tab.has_text(css("#limits"), "Generator")
  expect rows(tab, "limits") == ["Generator | 1 | 1 | 2 | – | "]
  expect tab.has_text(css(".headline"), "$799,000 buys 48 spares")
    and tab.has_text(css(".headline"), "a year to 1,886,")
}
