// The airline that's being planned for, which is saved in the browser.
import storage
import ./airline { Airline, Name, Weight, Weighting }
import ./example
import ./money { Budget }

live store = storage.slot("airline", example.example_airline(), from_text: Airline.from_json)

pub live fleets = @store.value.fleets
pub live parts = @store.value.parts
pub live weightings = @store.value.weightings
pub live budget = @store.value.budget

// The weight of each fleet, in the fleets' order.
pub live weights = @store.value.weights.in_order(@fleets)

pub fn set_budget(budget: Budget) { @store.change(it => it.budget = budget) }

pub fn set_weight(fleet_id: Int, weight: Weight) {
  @store.change(it => it.weights.by_fleet[fleet_id] = weight)
}

pub fn is_using(weighting: Weighting) -> Bool { @store.value.is_using(weighting) }

pub fn use_weighting(weighting: Weighting) { @store.change(it => it.weights = weighting.weights) }

pub fn save_weighting(name: Name) { @store.change(it => it.save_weighting(name)) }

pub fn remove_weighting(weighting: Weighting) {
  @store.change(it => it.remove_weighting(weighting.id))
}
