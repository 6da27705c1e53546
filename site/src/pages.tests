// Helpers for the page tests.
import json
import test_tabs { BrowserTab, css, open_blank_tab, wait }
import ./airline { Airline }
import ./samples

pub const undo_button = "Undo the last change"
pub const toast_undo = css(".toast button", text: "Undo")
pub const rate_field = "Failures per 1,000 flight hours"

pub fn open_with(airline: Airline = samples.small_airline()) -> BrowserTab {
  tab = open_blank_tab()
  tab.visit("/")
  tab.store(:local, "airline", json.encode(airline))
  tab.reload()
  tab
}

pub fn open_fleets_and_parts(airline: Airline = samples.small_airline()) -> BrowserTab {
  tab = open_with(airline)
  tab.click("Fleets and parts")
  tab
}

// The airline just as it's saved, which the page has to be able to read again.
pub fn saved(tab: BrowserTab) -> Airline {
  text = tab.stored(:local, "airline") else panic("nothing is saved")
  written = json.decode<Airline>(text)
  expect Airline.from_json(text) == written
  written
}

// The rows of the table in the element that has this id, with " | " between their cells.
pub fn rows(tab: BrowserTab, id: Str) -> List<Text> {
  width = tab.count(css("#{id} thead th"))
  cells = tab.texts(css("#{id} tbody tr:not([aria-hidden]) > *"))
  cells.chunks(width).map(row => row.join(" | "))
}

// Expects Plan's headline to begin in this way, as in "$21,600 buys 9 spares".
pub fn expect_headline(tab: BrowserTab, opening: Str) {
  tab.click("Plan")
  expect tab.texts(css(".headline h2")).map(it => Text(it.cut_text(" and cuts").0)) == [opening]
}

pub fn enter(tab: BrowserTab, field: Str, text: Str) {
  tab.type(field, text)
  tab.press_in(field, "enter")
}

// Opens a part's limits from Plan, and fills them in.
pub fn begin_limits(tab: BrowserTab, part: Str, minimum: Str = "", maximum: Str = "") {
  enter(tab, "Part to set limits for", part)
  tab.type("Minimum stock", minimum)
  tab.type("Maximum stock", maximum)
}

pub fn set_limits(tab: BrowserTab, part: Str, minimum: Str = "", maximum: Str = "") {
  begin_limits(tab, part, minimum: minimum, maximum: maximum)
  tab.click("Save limits")
}

pub fn choose_file(tab: BrowserTab, button: Str, text: Str) {
  tab.add_file("chosen.txt", "text/plain", text.bytes)
  tab.type(button, "chosen.txt")
  wait(1s)
}

pub fn import_sheet(tab: BrowserTab, sheet: Str) {
  choose_file(tab, "Import parts from CSV", sheet)
}

pub fn last_download(tab: BrowserTab) -> Text {
  (tab.downloads().last() else panic("nothing was downloaded")).text()
}

// Opens the example on a touch screen.
pub fn open_phone(width: Int, height: Int) -> BrowserTab {
  tab = open_blank_tab()
  tab.add_touch_screen()
  tab.resize(width, height)
  tab.visit("/")
  tab
}

// In pixels, from the window's top left corner.
pub data Point { x: F64, y: F64 }

// How far down the page is scrolled.
pub fn scrolled(tab: BrowserTab) -> F64 { -tab.bounding_box(css("body")).y }

pub fn scroll_to(tab: BrowserTab, y: F64) { tab.scroll_by(css("body"), 0.0, y - scrolled(tab)) }

// Puts a finger on whatever is drawn at `start`, moves it to each offset from there, and lifts it.
pub fn stroke(tab: BrowserTab, start: Point, offsets: [(F64, F64)]) {
  tab.finger_down(css("body"), start.x, start.y + scrolled(tab))
  for (right, down) in offsets {
    tab.finger_move(css("body"), start.x + right, start.y + down + scrolled(tab))
  }

  tab.finger_up()
}

// Fills in a new part's form, on Fleets and parts.
pub fn fill_in_part(
  tab: BrowserTab,
  name: Str,
  price: Str = "12.50",
  rate: Str = "0.25",
  days: Str = "73",
  fleets: [Str] = ["Jets"],
) {
  tab.click("Add a part")
  tab.type("Name", name)
  tab.type("Price in dollars", price)
  tab.type(rate_field, rate)
  tab.type("Days to repair", days)
  for fleet in fleets { tab.click(fleet) }
}

pub fn add_part(tab: BrowserTab, name: Str, price: Str, rate: Str, days: Str) {
  fill_in_part(tab, name, price: price, rate: rate, days: days)
  tab.click("Save part")
}
