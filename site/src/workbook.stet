// The airline that's being planned for, which is saved in the browser.
//
// A tab that was asleep may have missed another's save, so the live values here are only what this
// tab shows. A change is always made to the newest save, so most commands needn't care. One that
// decides something from the airline before it makes its change has to ask `newest` for it.
import json
import storage
import ./airline { Airline, Fleet, Part, Weighting }
import ./example { example_airline }
import ./history
import ./refusal { Refusal }

pub const storage_key = "airline"

live store = storage.slot(
  storage_key,
  example_airline,
  from_text: Airline.from_json,
  on.outside_change: history.forget(),
)

pub live fleets = @store.value.fleets
pub live parts = @store.value.parts
pub live weightings = @store.value.weightings
pub live budget = @store.value.budget
pub live charge = @store.value.charge()

// The weight of each fleet, in the fleets' order.
pub live weights = @store.value.weights.in_order(@fleets)

pub live is_example = example.is_example(@store.value)
pub live is_empty = @store.value.is_empty()
pub live has_limits = @parts.any(part => part.has_limit())
pub live is_unreadable = @store.is_unreadable

// Then there's no waiting to forecast, and a figure of 0 would read as if no spares were needed.
pub live no_part_has_fleet = not @parts.any(part => part.has_fleet(@fleets))

pub fn is_using(weighting: Weighting) -> Bool { @store.value.is_using(weighting) }

pub fn backup() -> Text { json.encode(@store.value) }

// A form has to follow the saved record, or it would save over a change that it hadn't shown. If
// that has been removed, the form keeps the one that it opened with, and saving adds it again.
pub fn latest_fleet(opened: Fleet) -> Fleet {
  @fleets.first_where(it => it.id == opened.id) else opened
}

pub fn latest_part(opened: Part) -> Part {
  @parts.first_where(it => it.id == opened.id) else opened
}

// This brings the tab up to date too.
pub fn newest() -> Airline {
  @store.read_again()
  @store.value
}

pub fn has_missed_a_change() -> Bool {
  shown = copy @store.value
  newest() != shown
}

// Saves a change that passes the airline's check. Returns the airline as it was, if that differs.
// Only the history calls this and `restore`, so that every change can be undone.
pub fn save(make_change: pure fn(edit Airline) fails Refusal) -> Airline? fails Refusal {
  before = @store.change(it => {
    original = copy it
    make_change(edit it)
    it.check()
    original
  })

  if before == @store.value { none } else { before }
}

pub fn restore(version: Airline) { @store.change(it => it.restore(version)) }
