// What a finger does, on a phone.
import test_tabs { BoundingBox, BrowserTab, css }
import ./pages { Point, open_phone, scroll_to, scrolled, stroke, undo_button }

with test_tabs

const handle = "Budget on the curve"
const regional = "Weight of Regional"

// The point that's this fraction of the way along a slider.
fn along(tab: BrowserTab, slider: Str, fraction: F64) -> Point {
  box = tab.bounding_box(slider)
  Point {
    x: box.x + box.height / 2.0 + fraction * (box.width - box.height),
    y: box.y + box.height / 2.0,
  }
}

fn expect_untouched(tab: BrowserTab) {
  expect tab.has_text(css(".headline"), "$898,900 buys 50 spares")
  expect tab.value("Budget") == "900,000" and tab.is_disabled(undo_button)
  expect (tab.value(handle), tab.value(regional)) == ("180", "1")
}

test "a swipe up from the chart's top line, its handle or a fleet's slider only scrolls" {
  set_time_limit(120s)
  tab = open_phone(390, 664)
  for (slider, fraction) in [(handle, 0.84), (handle, 0.3), (regional, 0.98)] {
    scroll_to(tab, if slider == handle { 0.0 } else { 800.0 })
    before = scrolled(tab)
    stroke(tab, along(tab, slider, fraction), [(0.0, -200.0)])
    expect scrolled(tab) > before + 100.0
    expect_untouched(tab)
  }
}

test "a tap on the chart's top line changes nothing" {
  set_time_limit(120s)
  tab = open_phone(390, 664)
  stroke(tab, Point { x: 300.0, y: 423.0 }, [])
  expect_untouched(tab)
}

test "dragging the handle sideways moves the budget, in one step of Undo" {
  set_time_limit(120s)
  tab = open_phone(390, 664)
  tenth = along(tab, handle, 0.1).x - along(tab, handle, 0.0).x
  stroke(tab, along(tab, handle, 0.3), [(2.0 * tenth, 0.0)])
  expect tab.value("Budget") == "1,500,000"
  tab.click(undo_button)
  expect_untouched(tab)
}

test "dragging a fleet's slider sideways, or tapping it, sets its weight" {
  set_time_limit(120s)
  tab = open_phone(390, 664)
  scroll_to(tab, 800.0)
  (one, eight) = (along(tab, regional, 0.1), along(tab, regional, 0.8))
  if each(true, false) {
    stroke(tab, one, [(eight.x - one.x, 0.0)])
  } else {
    stroke(tab, eight, [])
  }

  expect tab.texts(css(".weight")) == ["×1", "×1", "×8", "×1"]
  expect tab.has_text(css(".headline"), "$898,900 buys 52 spares")
    and tab.has_text(css(".headline"), "a year to 1,976,")
  tab.click(undo_button)
  expect_untouched(tab)
}

test "the keys and the mouse still move a slider after a swipe from it" {
  set_time_limit(120s)
  tab = open_phone(390, 664)
  (slider, stepped, middle) = each((handle, "181", "300"), (regional, "2", "5"))
  scroll_to(tab, if slider == handle { 0.0 } else { 800.0 })
  stroke(tab, along(tab, slider, 0.9), [(0.0, -60.0)])
  tab.press_in(slider, "right")
  expect tab.value(slider) == stepped
  tab.click(slider)
  expect tab.value(slider) == middle
}

// Scrolls a point of the page to the window's middle, or as near as it goes, and says where it is.
fn bring_into_view(tab: BrowserTab, x: F64, y: F64) -> Point {
  scroll_to(tab, y - 330.0)
  Point { x, y: y - scrolled(tab) }
}

fn expect_only_scrolls(tab: BrowserTab, box: BoundingBox, swipe: [(F64, F64)]) {
  for (across, above) in [(0.1, 0.0), (0.3, 0.0), (0.9, 0.0), (0.7, 18.0)] {
    start = bring_into_view(tab, box.x + across * box.width, box.y + box.height / 2.0 - above)
    stroke(tab, start, swipe)
    expect (box, across, tab.stored(:local, "airline")) == (box, across, none)
  }
}

test "no swipe changes anything, whichever field it starts on or near" {
  set_time_limit(5m)
  tab = open_phone(390, 664)
  for box in tab.bounding_boxes(css("input, select, .surface")) {
    expect_only_scrolls(tab, box, [(0.0, -120.0)])
  }

  expect_untouched(tab)
}

// A real swipe slants, wobbles as it starts, bends once the page is moving, or stops short.
const swipes: List<List<(F64, F64)>> = [
  [(-50.0, 70.0)],
  [(11.0, 1.0), (11.0, -120.0)],
  [(0.0, -40.0), (-50.0, -45.0)],
  [(0.0, 12.0)],
]

test "a swipe that isn't straight doesn't move a slider" {
  set_time_limit(5m)
  tab = open_phone(390, 664)
  swipe = swipes[each(0..swipes.size)]
  for box in [tab.bounding_box(handle), tab.bounding_box(regional)] {
    expect_only_scrolls(tab, box, swipe)
  }

  expect_untouched(tab)
}

test "away from the handle, nothing that a finger does on the chart moves the budget" {
  set_time_limit(5m)
  tab = open_phone(390, 664)
  moves: List<(F64, F64)> = each([], [(40.0, 0.0)], [(-40.0, 5.0)])
  for fraction in [0.0, 0.18, 0.42, 0.7, 1.0] {
    for down in [-18.0, 0.0, 18.0, 120.0] {
      on_line = along(tab, handle, fraction)
      stroke(tab, Point { ..on_line, y: on_line.y + down }, moves)
      expect (fraction, down, tab.value("Budget")) == (fraction, down, "900,000")
    }
  }
}
