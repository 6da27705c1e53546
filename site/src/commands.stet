// What the buyer can do to her airline, and what the page tells her about it.
import widgets/toasts
import ./airline { Fleet, Limits, Name, Part, Weight, Weighting }
import ./history { change }
import ./importing { Import }
import ./money { Budget, Charge }
import ./workbook

pub fn set_budget(budget: Budget) { change(it => it.budget = budget) }

pub fn slide_budget(budget: Budget) { change(it => it.budget = budget, slider: :budget) }

pub fn set_charge(charge: Charge) { change(it => it.set_charge(charge)) }

pub fn set_weight(fleet_id: Int, weight: Weight) {
  change(it => it.weights.by_fleet[fleet_id] = weight, slider: :weight(fleet_id))
}

pub fn use_weighting(weighting: Weighting) {
  if not workbook.is_using(weighting) { change(it => it.weights = weighting.weights) }
}

pub fn save_weighting(name: Name) { change(it => it.save_weighting(name)) }

pub fn remove_weighting(weighting: Weighting) {
  if change(it => it.remove_weighting(weighting.id)) { show_removed(weighting.name) }
}

pub fn save_fleet(fleet: Fleet) { change(it => it.save_fleet(fleet)) }

pub fn remove_fleet(fleet: Fleet) {
  if change(it => it.remove_fleet(fleet.id)) { show_removed(fleet.name) }
}

pub fn save_part(part: Part) { change(it => it.save_part(part)) }

pub fn remove_part(part: Part) {
  if change(it => it.remove_part(part.id)) { show_removed(part.name) }
}

fn show_removed(name: Str) { history.show_with_undo("Removed “{name}”.") }

pub fn set_limits(part: Part, limits: Limits) { change(it => it.set_limits(part, limits)) }

pub fn clear_limits(part: Part) {
  if change(it => it.set_limits(part, Limits {})) {
    history.show_with_undo("Cleared the limits for “{part.name}”.")
  }
}

// An offer is only good for the airline that's showing.
pub fn take_offer(part: Part, limits: Limits) {
  if workbook.has_missed_a_change() {
    toasts.show("No minimum was set, since the airline had changed in another tab.")
  } else {
    set_limits(part, limits)
  }
}

// Takes all of the sheet or none of it.
pub fn import_parts(sheet: Str) {
  imported = Import.read(sheet, workbook.newest())
  if change(it => for part in imported.parts { it.put_part(part) }) {
    history.show_with_undo(imported.report(true))
  } else {
    duration = if imported.ignored_headings.is_empty() { 5s } else { 15s }
    toasts.show(imported.report(false), duration: duration)
  }
}
