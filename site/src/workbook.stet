// The airline that's being planned for, which is saved in the browser. Every change goes through
// `change`, which checks it and makes it a step that can be undone.
import json
import storage
import extra/undo
import widgets/toasts
import ./airline { Airline, Fleet, Limits, Name, Part, Weight, Weighting }
import ./example
import ./importing { Import }
import ./money { Budget, Charge }
import ./refusal { Refusal }

pub const storage_key = "airline"

// A slider's movements are undone together, until it has rested for this long.
const slider_rest = 1s

const example_airline = example.example_airline()

type Slider = budget | weight(fleet_id: Int)

// An airline to put in place of this one, with what to ask before that and what to say after it.
pub data Replacement { airline: Airline, question: Text, report: Text }

live store = storage.slot(
  storage_key,
  example_airline,
  from_text: Airline.from_json,
  on.outside_change: forget_history(),
)

var history = undo.History<Airline>.new(max_steps: 100)
var last_slide: (Slider, Moment)? = none

// The replacement that the buyer is being asked about.
pub var proposed: Replacement? = none

pub live fleets = @store.value.fleets
pub live parts = @store.value.parts
pub live weightings = @store.value.weightings
pub live budget = @store.value.budget
pub live charge = @store.value.charge()

// The weight of each fleet, in the fleets' order.
pub live weights = @store.value.weights.in_order(@fleets)

pub live is_example = @store.value.has_same_fleets_and_parts(example_airline)
pub live is_empty = @fleets.is_empty() and @parts.is_empty() and @weightings.is_empty()
pub live has_limits = @parts.any(part => part.has_limit())
pub live is_unreadable = @store.is_unreadable
pub live can_undo = @history.can_undo()
pub live can_redo = @history.can_redo()

// Returns whether anything changed.
fn change(
  make_change: pure fn(edit Airline) fails Refusal,
  slider: Slider? = none,
) -> ignorable Bool fails Refusal {
  before = @store.change(it => {
    original = copy it
    make_change(edit it)
    it.check()
    original
  })

  if before == @store.value { return false }

  now = Clock.now()
  is_same_slide = @last_slide is some((last, at)) and slider == last and now - at < slider_rest
  if not is_same_slide { @history.record(before) }
  end_step()
  @last_slide = slider.map(moved => (moved, now))
  true
}

// A toast's Undo is for the latest step, so it goes once that's no longer the one that it names.
fn end_step() {
  offer_undo.stop()
  @last_slide = none
}

action offer_undo(message: Text) {
  restart if running

  if await toasts.show_with_button(message, "Undo") { go_back() }
}

// Another tab has saved, and going back from here would erase its work.
fn forget_history() {
  @history.clear()
  end_step()
}

// A tab that was asleep may have missed another's save, so this and `redo_step` look for one first.
fn go_back() {
  @store.read_again()
  var earlier = copy @store.value
  if @history.undo(edit earlier) { restore(earlier) }
}

fn restore(version: Airline) { @store.change(it => it.restore(version)) }

pub fn undo_step() {
  end_step()
  go_back()
}

pub fn redo_step() {
  end_step()
  @store.read_again()
  var later = copy @store.value
  if @history.redo(edit later) { restore(later) }
}

pub fn set_budget(budget: Budget) { change(it => it.budget = budget) }

pub fn slide_budget(budget: Budget) { change(it => it.budget = budget, slider: :budget) }

pub fn set_charge(charge: Charge) { change(it => it.set_charge(charge)) }

pub fn set_weight(fleet_id: Int, weight: Weight) {
  change(it => it.weights.by_fleet[fleet_id] = weight, slider: :weight(fleet_id))
}

pub fn is_using(weighting: Weighting) -> Bool { @store.value.is_using(weighting) }

pub fn use_weighting(weighting: Weighting) {
  if not is_using(weighting) { change(it => it.weights = weighting.weights) }
}

pub fn save_weighting(name: Name) { change(it => it.save_weighting(name)) }

pub fn remove_weighting(weighting: Weighting) {
  if change(it => it.remove_weighting(weighting.id)) { offer_undo("Removed “{weighting.name}”.") }
}

// A form has to follow the saved record, or it would save over a change that it hadn't shown. If
// that has been removed, the form keeps the one that it opened with, and saving adds it again.
pub fn latest_fleet(opened: Fleet) -> Fleet {
  @fleets.first_where(it => it.id == opened.id) else opened
}

pub fn latest_part(opened: Part) -> Part {
  @parts.first_where(it => it.id == opened.id) else opened
}

pub fn save_fleet(fleet: Fleet) { change(it => it.save_fleet(fleet)) }

pub fn remove_fleet(fleet: Fleet) {
  if change(it => it.remove_fleet(fleet.id)) { offer_undo("Removed “{fleet.name}”.") }
}

pub fn save_part(part: Part) { change(it => it.save_part(part)) }

pub fn set_limits(part: Part, limits: Limits) { change(it => it.set_limits(part, limits)) }

// An offer is for the airline that's showing, and a tab that was asleep may have missed a change.
pub fn take_offer(part: Part, limits: Limits) {
  shown = copy @store.value
  @store.read_again()
  if @store.value != shown {
    toasts.show("No minimum was set, since the airline had changed in another tab.")
  } else {
    set_limits(part, limits)
  }
}

pub fn clear_limits(part: Part) {
  if change(it => it.set_limits(part, Limits {})) {
    offer_undo("Cleared the limits for “{part.name}”.")
  }
}

pub fn remove_part(part: Part) {
  if change(it => it.remove_part(part.id)) { offer_undo("Removed “{part.name}”.") }
}

// Takes all of the sheet or none of it.
pub fn import_parts(sheet: Str) {
  // The rows are matched to ids, which a tab that was asleep may have out of date.
  @store.read_again()
  imported = Import.read(sheet, @store.value)
  if change(it => for part in imported.parts { it.put_part(part) }) {
    offer_undo(imported.report(true))
  } else {
    duration = if imported.ignored_headings.is_empty() { 5s } else { 15s }
    toasts.show(imported.report(false), duration: duration)
  }
}

pub fn backup() -> Text { json.encode(@store.value) }

pub fn open_backup(restored: Airline, name: Str) {
  propose(Replacement { airline: restored, question: "Open “{name}”?", report: "Opened “{name}”." })
}

pub fn load_example() {
  propose(Replacement {
    airline: example_airline,
    question: "Load the example?",
    report: "Loaded the example.",
  })
}

pub fn clear() {
  propose(Replacement {
    airline: Airline {},
    question: "Clear everything?",
    report: "Cleared everything.",
  })
}

// Asks first, unless the buyer has no airline of her own to lose.
fn propose(replacement: Replacement) {
  // A tab that was asleep may not have heard that she has entered one in another.
  @store.read_again()
  if @is_empty or @is_example { replace_all(replacement) } else { @proposed = replacement }
}

pub fn accept_replacement() {
  if @proposed.take() is some(replacement) { replace_all(replacement) }
}

pub fn cancel_replacement() { @proposed = none }

fn replace_all(replacement: Replacement) {
  if change(it => it.replace_with(replacement.airline)) {
    offer_undo(replacement.report)
  } else {
    toasts.show(replacement.report)
  }
}
