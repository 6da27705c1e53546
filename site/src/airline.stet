// Everything that the buyer enters. This file has the records, and what can be read off them.
import json { Json }
import ./money { Budget, Charge, Price }
import ./names { all_differ, is_same_name, repeated_name, told_apart }
import ./poisson
import ./refusal { Refusal }

part airline_check, airline_edits, airline_ids, airline_reading

// These keep the page quick. The list is built a unit at a time, so a failure rate with a slipped
// decimal point could otherwise make it millions long.
pub const max_fleets = 24
pub const max_parts = 500
pub const max_in_repair = 10_000
pub const max_minimums = 10_000

pub const max_name_length = 60
pub const max_weight = 10
pub const usual_weight = 1

// A record that has this id is given one of its own when it's saved.
pub const unsaved = 0

pub type FourPlaces = Decimal(4)

pub type Name = Text
  where not it.is_blank() and it.char_count() <= max_name_length,
    "Enter a name of up to 60 characters."

pub type Aircraft = Int where 1 <= it <= 2000, "Enter a whole number from 1 to 2,000."
pub type YearlyHours = Int where 1 <= it <= 8760, "Enter a whole number from 1 to 8,760."
pub type FailureRate = FourPlaces where 0 <= it <= 1000, "Enter a rate from 0 to 1,000."
pub type RepairDays = Int where 1 <= it <= 730, "Enter a whole number from 1 to 730."
pub type Stock = Int where 0 <= it <= 1_000_000, "Enter a whole number from 0 to 1,000,000."
pub type Weight = Int where 0 <= it <= max_weight

// `hours` is what each aircraft flies in a year.
pub data Fleet { key id: Int = unsaved, name: Name, aircraft: Aircraft, hours: YearlyHours }

// `failure_rate` is per 1,000 hours flown by an aircraft, and `fleets` has the ids of those that
// use the part. `minimum` and `maximum` count what's owned plus what's bought.
pub data Part {
  key id: Int = unsaved,
  name: Name,
  price: Price,
  failure_rate: FailureRate,
  repair_days: RepairDays,
  owned: Stock = 0,
  fleets: List<Int> = [],
  minimum: Stock? = none,
  maximum: Stock? = none,
}

// A part's minimum and maximum, for changing them without the rest of it.
pub data Limits { minimum: Stock? = none, maximum: Stock? = none }

// How much a day of each fleet's waiting counts for, by the fleet's id.
pub data Weights { by_fleet: Map<Int, Weight> = Map() }

pub data Weighting { key id: Int, name: Name, weights: Weights }

// `last_id` is the highest id that has been given out. It never falls, even when a change is undone
// or the airline is replaced, so an id that an open form holds can't come to mean something else.
//
// A delivery charge of $0 is kept as none, which isn't written. So a tab that still has the page
// from before there was a charge can read the save.
pub data Airline {
  fleets: List<Fleet> = [],
  parts: List<Part> = [],
  budget: Budget = 1_000_000,
  weights: Weights = Weights {},
  weightings: List<Weighting> = [],
  last_id: u32 = 0,
  delivery_charge: Charge? = none,
}

pub Airline is Json

pub fn Fleet.flying_hours(self) -> Int { @aircraft * @hours }

// The yearly flying that can wear out this part, in one fleet and in all of them.
pub spec fn hours_in(part: Part, fleet: Fleet) -> Int {
  if part.fleets.has(fleet.id) { fleet.aircraft * fleet.hours } else { 0 }
}

pub spec fn pooled_hours(part: Part, fleets: [Fleet]) -> Int {
  fleets.sum(fleet => hours_in(part, fleet))
}

// The yearly hours of all the fleets that use the part.
pub fn Part.flying_hours(self, fleets: [Fleet]) -> Int {
  claim result == pooled_hours(self, fleets)

  fleets.sum(fleet => if @fleets.has(fleet.id) { fleet.flying_hours() } else { 0 })
}

// A part in a form may still have the ids of fleets that have gone.
pub fn Part.has_fleet(self, fleets: [Fleet]) -> Bool { fleets.any(fleet => @fleets.has(fleet.id)) }

pub fn Part.fleet_names(self, fleets: [Fleet]) -> List<Text> {
  fleets.filter(fleet => @fleets.has(fleet.id)).map(fleet => fleet.name)
}

pub fn Part.limits(self) -> Limits { Limits { minimum: @minimum, maximum: @maximum } }

pub fn Part.with_limits(self, limits: Limits) -> Part {
  Part { ..self, minimum: limits.minimum, maximum: limits.maximum }
}

pub fn Part.has_limit(self) -> Bool { @minimum is not none or @maximum is not none }

pub fn Part.failures_a_year(self, fleets: [Fleet]) -> F64 {
  F64(@failure_rate) * F64(@flying_hours(fleets)) / 1000.0
}

// The average number of units that are away for repair.
pub fn Part.in_repair(self, fleets: [Fleet]) -> F64 {
  // That's the failures in a day, in all the fleets together, times the days that each is away.
  spec a_day = F64(@failure_rate.units) / 1e7 * (F64(@flying_hours(fleets)) / 365.0)
  claim (result - a_day * F64(@repair_days)).abs() <= 1e-12 * result + 1e-12

  @failures_a_year(fleets) * F64(@repair_days) / F64(poisson.days_a_year)
}

pub fn Weights.of(self, fleet_id: Int) -> Weight { @by_fleet.get(fleet_id) else usual_weight }

pub fn Weights.in_order(self, fleets: [Fleet]) -> List<Weight> {
  // Each fleet gets its own weight, which is 1 if it hasn't been given any.
  claim result.size == fleets.size
  claim every at, fleet in fleets { result[at] == (@by_fleet.get(fleet.id) else 1) }

  fleets.map(it => @of(it.id))
}

pub fn Airline.is_empty(self) -> Bool {
  @fleets.is_empty() and @parts.is_empty() and @weightings.is_empty()
}

pub fn Airline.charge(self) -> Charge { @delivery_charge else 0 }

pub fn Airline.is_using(self, weighting: Weighting) -> Bool {
  @fleets.all(fleet => @weights.of(fleet.id) == weighting.weights.of(fleet.id))
}
