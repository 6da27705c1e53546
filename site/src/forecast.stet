// Each part's shortages, and how they fall on the fleets that use it.
import ./airline { Fleet, Limits, Part, Weight }
import ./poisson
import ./shopping { Candidate, Flying, Saving }
import ./shortage { Shortage }

// All the fleets that use a part draw on one stock, so it has one forecast. `hours` has an item for
// each of the airline's fleets, which is its yearly flying, or 0 if it doesn't use the part.
pub type Forecast {
  pub readonly part: Part,
  pub readonly hours: List<Int>,
  pub readonly shortage: Shortage,
}
  claim every hours in @hours { hours >= 0 }

// The shortage is that of one stock, with the units in repair from all the part's fleets.
spec fn is_forecast_for(forecast: Forecast, part: Part, fleets: [Fleet]) -> Bool {
  forecast.part == part
    and forecast.hours == fleets.map(fleet => airline.hours_in(part, fleet))
    and forecast.shortage == Shortage.of(poisson.divide_year(part.in_repair(fleets)))
}

pub fn Forecast.of(part: Part, fleets: [Fleet]) -> Forecast {
  claim is_forecast_for(result, part, fleets)

  Forecast {
    part,
    hours: fleets.map(fleet => if part.fleets.has(fleet.id) { fleet.flying_hours() } else { 0 }),
    shortage: Shortage.of(poisson.divide_year(part.in_repair(fleets))),
  }
}

pub fn forecast_all(parts: [Part], fleets: [Fleet]) -> List<Forecast> {
  claim result.size == parts.size
  claim every at, part in parts { is_forecast_for(result[at], part, fleets) }

  parts.map(part => Forecast.of(part, fleets))
}

// Dividing the same flying among more fleets, or adding one that doesn't use the part, changes
// nothing.
pub proof fn only_the_pooled_flying_matters(part: Part, fleets: [Fleet], regrouped: [Fleet]) {
  require airline.pooled_hours(part, fleets) == airline.pooled_hours(part, regrouped)
  claim if Forecast.of(part, fleets) returns one and Forecast.of(part, regrouped) returns other {
    one.shortage == other.shortage
  }
}

// Limits make no difference to a shortage, so this doesn't work it out again.
pub fn Forecast.with_limits(self, limits: Limits) -> Forecast {
  Forecast { ..self, part: @part.with_limits(limits) }
}

// The fraction of the part's failures that a fleet has. Spares go to whichever aircraft has waited
// longest, so that's also its fraction of the waiting.
pub fn Forecast.share_of(self, fleet: Size) -> F64 {
  if @hours[fleet] == 0 { 0.0 } else { F64(@hours[fleet]) / F64(@hours.sum()) }
}

pub fn Forecast.days_waiting(self, stock: Size) -> F64 { in_days(@shortage.waiting_with(stock)) }

// The waiting in seconds a year, with what's owned and this many more.
pub fn Forecast.waiting_after(self, bought: Size) -> Int {
  @shortage.waiting_with(@part.owned + bought)
}

// Turning seconds into days rounds, but never so that a spare seems to make things worse.
pub proof fn more_spares_never_show_more_days(forecast: Forecast, fewer: Size, more: Size) {
  require fewer <= more
  claim forecast.days_waiting(more) <= forecast.days_waiting(fewer)
}

// What one more spare would prevent.
pub fn Forecast.days_prevented(self, stock: Size) -> F64 {
  in_days(@shortage.prevented_by_next(stock))
}

pub fn in_days(seconds: Int) -> F64 { F64(seconds) / F64(poisson.seconds_a_day) }

// The stock that the list has to reach. A minimum is ignored if no fleet uses the part.
pub spec fn stock_to_reach(forecast: Forecast) -> Int {
  if forecast.hours.sum() > 0 { forecast.part.minimum else 0 } else { 0 }
}

pub fn Forecast.required_stock(self) -> Size {
  claim result == stock_to_reach(self)

  if @part.minimum is some(minimum) and @hours.sum() > 0 { minimum } else { 0 }
}

// Whether a part is used by any fleet that has some weight.
pub spec fn is_wanted(hours: [Int], weights: [Weight]) -> Bool {
  any fleet, flown in hours { flown != 0 and (weights.get(fleet) else 0) > 0 }
}

// The hours of the fleets that have any weight, each counted once.
pub spec fn counted_sum(hours: [Int], weights: [Weight]) -> Int {
  claim result == 0 or is_wanted(hours, weights)

  range_list(0, hours.size)
    .sum(fleet => if (weights.get(fleet) else 0) > 0 { hours[fleet] } else { 0 })
}

pub spec fn weighted_sum(hours: [Int], weights: [Weight]) -> Int {
  claim result == 0 or is_wanted(hours, weights)

  range_list(0, hours.size).sum(fleet => hours[fleet] * (weights.get(fleet) else 0))
}

// What a part's waiting is divided by. One that no fleet uses has no waiting to divide.
pub spec fn all_hours(forecast: Forecast) -> Int { max(forecast.hours.sum(), 1) }

spec fn seconds_prevented(forecast: Forecast, stock: Int) -> Int {
  if Size.of(stock) is some(held) { forecast.shortage.prevented_by_next(held) } else { 0 }
}

// Whether one more spare prevents a real minute a year, among the fleets that have any weight.
pub spec fn prevents_a_minute(forecast: Forecast, weights: [Weight], stock: Int) -> Bool {
  claim not result or is_wanted(forecast.hours, weights)

  seconds_prevented(forecast, stock) * counted_sum(forecast.hours, weights)
    >= 60 * all_hours(forecast)
}

// The waiting that one more spare prevents is divided among the fleets by their flying, and each
// fleet's share is multiplied by its weight. So that nothing is rounded, this is the total in
// seconds times `all_hours`.
pub spec fn weighted_saving(forecast: Forecast, weights: [Weight], stock: Int) -> Int {
  claim result == 0 or is_wanted(forecast.hours, weights)

  seconds_prevented(forecast, stock) * weighted_sum(forecast.hours, weights)
}

// If the fleets that use a part have weights from `low` to `high`, its waiting counts for that
// much, whatever the other fleets' weights are.
pub proof fn only_its_own_fleets_weigh(
  forecast: Forecast,
  weights: [Weight],
  low: Weight,
  high: Weight,
  stock: Size,
) {
  require weights.size == forecast.hours.size, forecast.hours.sum() > 0
  require every fleet, hours in forecast.hours { hours == 0 or low <= weights[fleet] <= high }

  spec prevented = forecast.shortage.prevented_by_next(stock) * all_hours(forecast)
  claim low * prevented <= weighted_saving(forecast, weights, stock) <= high * prevented

  bound_weighted_sum(forecast.hours, weights, low, high)
}

proof fn bound_weighted_sum(hours: [Int], weights: [Weight], low: Weight, high: Weight) {
  require hours.size <= weights.size
  require every fleet, flown in hours { flown == 0 or flown > 0 and low <= weights[fleet] <= high }
  claim low * hours.sum() <= weighted_sum(hours, weights) <= high * hours.sum()

  if hours.size > 0 {
    bound_weighted_sum(hours[..hours.size - 1], weights, low, high)
  }
}

pub proof fn more_weight_never_lowers_a_saving(
  forecast: Forecast,
  lower: [Weight],
  higher: [Weight],
  stock: Size,
) {
  require lower.size == higher.size, every fleet, weight in lower { weight <= higher[fleet] }
  claim weighted_saving(forecast, lower, stock) <= weighted_saving(forecast, higher, stock)
}

pub spec fn is_candidate_for(candidate: Candidate, forecast: Forecast, weights: [Weight]) -> Bool {
  candidate.price == forecast.part.price
    and candidate.owned == forecast.part.owned
    and candidate.minimum == stock_to_reach(forecast)
    and candidate.maximum == forecast.part.maximum
    and candidate.flying.all == all_hours(forecast)
    and every stock: Int {
      saving = candidate.savings.get(stock) else 0
      saving * candidate.flying.weighted == weighted_saving(forecast, weights, stock)
        and (saving * candidate.flying.counted >= 60 * candidate.flying.all)
          == prevents_a_minute(forecast, weights, stock)
    }
}

// `weights` is in the same order as `hours`.
pub fn Forecast.candidate(self, weights: [Weight]) -> Candidate {
  claim is_candidate_for(result, self, weights)
  claim result.flying.weighted == weighted_sum(@hours, weights)

  var counted = 0, weighted = 0
  for fleet, hours in @hours {
    invariant counted == counted_sum(@hours[..fleet], weights)
    invariant weighted == weighted_sum(@hours[..fleet], weights)

    if weights[fleet] > 0 { counted += hours }
    weighted += hours * weights[fleet]
  }

  Candidate {
    price: @part.price,
    owned: @part.owned,
    savings: List.filled_by(
      @shortage.ample_stock(),
      stock => Saving(@shortage.prevented_by_next(stock)),
    ),
    flying: Flying { all: max(@hours.sum(), 1), counted, weighted },
    minimum: @required_stock(),
    maximum: @part.maximum,
  }
}
