// The one other list that the page tries, which makes room for the unit that's next in line.
import big { Integer }
import ./airline { Airline, Limits, Stock, Weight }
import ./forecast { Forecast, all_hours, forecast_all, weighted_sum }
import ./minimums
import ./money { Charge, Funds }
import ./plan { Plan }
import ./poisson
import ./shopping { Purchase }

// `plan` is the list once the part at this position has these limits.
pub data BetterList { part: Size, limits: Limits, plan: Plan }

// Each part's weighted waiting is a fraction over its flying hours. So that no rounding can settle
// a tie, they're added up over this common denominator.
spec fn denominator(forecasts: [Forecast]) -> Int {
  claim result > 0

  last = forecasts.last() else return 1
  denominator(forecasts[..forecasts.size - 1]) * all_hours(last)
}

spec fn numerator(quantities: [Size], forecasts: [Forecast], weights: [Weight]) -> Int {
  last = forecasts.last() else return 0
  others = forecasts[..forecasts.size - 1]
  stock = Size.of(last.part.owned + (quantities.get(others.size) else 0))
  waiting = if stock is some(held) { last.shortage.waiting_with(held) } else { 0 }
  numerator(quantities, others, weights) * all_hours(last)
    + denominator(others) * waiting * weighted_sum(last.hours, weights)
}

fn weighted_waiting(plan: Plan, forecasts: [Forecast], weights: [Weight]) -> Integer {
  claim result.value() == numerator(plan.quantities, forecasts, weights)

  var total = Integer.from_int(0), scale = Integer.from_int(1)
  for at, forecast in forecasts {
    invariant scale.value() == denominator(forecasts[..at])
    invariant total.value() == numerator(plan.quantities, forecasts[..at], weights)

    flying = forecast.candidate(weights).flying
    own = scale.mul_int(forecast.waiting_after(plan.quantities[at])).mul_int(flying.weighted)
    total = total.mul_int(flying.all).add(own)
    scale = scale.mul_int(flying.all)
  }

  total
}

// Whether a list leaves at least a real day a year less, and less weighted waiting.
fn is_better(other: Plan, current: Plan, forecasts: [Forecast], weights: [Weight]) -> Bool {
  claim result
    == (other.waiting(forecasts) + 24 * 60 * 60 <= current.waiting(forecasts)
      and numerator(other.quantities, forecasts, weights)
        < numerator(current.quantities, forecasts, weights))

  if other.waiting(forecasts) + poisson.seconds_a_day > current.waiting(forecasts) { return false }
  before = weighted_waiting(current, forecasts, weights)
  weighted_waiting(other, forecasts, weights).compare(before) < 0
}

fn with_limits_at(forecasts: [Forecast], part: Size, limits: Limits) -> List<Forecast> {
  var changed: List<Forecast> = forecasts
  changed[part] = forecasts[part].with_limits(limits)
  changed
}

spec fn is_allowed(changed: [Forecast], part: Int) -> Bool {
  airline.limits_agree(changed[part].part)
    and changed.sum(it => Int(it.part.minimum else 0)) <= 10_000
}

// `current` is the plan for these forecasts, weights, budget and charge, and `next` is next in
// line.
pub fn BetterList.find(
  forecasts: [Forecast],
  weights: [Weight],
  budget: Funds,
  charge: Charge,
  current: Plan,
  next: Purchase,
) -> BetterList? {
  // An offer only raises that part's minimum, to the stock that the unit makes.
  claim if result is some(offer) {
    part = forecasts[next.part].part
    offer.part == next.part
      and offer.limits.minimum is some(minimum)
      and minimum == next.held + 1
      and minimum > (part.minimum else 0)
      and offer.limits.maximum == part.maximum
  }

  // It's allowed, and its list meets every minimum and is better.
  claim if result is some(offer) {
    changed = with_limits_at(forecasts, offer.part, offer.limits)
    is_allowed(changed, offer.part)
      and offer.plan == Plan.of(changed, weights, budget, charge)
      and minimums.are_all_met(offer.plan.quantities, changed)
      and is_better(offer.plan, current, forecasts, weights)
  }

  // Whenever all of that holds, there's an offer.
  claim if result is none and Stock.of(next.held + 1) is some(minimum) {
    part = forecasts[next.part].part
    changed = with_limits_at(forecasts, next.part, Limits { minimum, maximum: part.maximum })
    if minimum > (part.minimum else 0) and is_allowed(changed, next.part) {
      other = Plan.of(changed, weights, budget, charge)
      not (minimums.are_all_met(other.quantities, changed)
        and is_better(other, current, forecasts, weights))
    }
  }

  // A unit that's required already can't raise the minimum, and mustn't lower it.
  part = forecasts[next.part].part
  if next.held < (part.minimum else 0) { return none }

  limits = Limits { minimum: try Stock.of(next.held + 1), maximum: part.maximum }
  raised = with_limits_at(forecasts, next.part, limits)
  raised[next.part].part.check_limits() catch _ { return none }
  if airline.total_of_minimums(raised.map(it => it.part)) > airline.max_minimums { return none }

  plan = Plan.of(raised, weights, budget, charge)
  if minimums.shortfalls(plan, raised).first() is some(short) {
    prove minimums.lack(raised[short.part], plan.quantities[short.part]) > 0
    return none
  }

  if not is_better(plan, current, forecasts, weights) { return none }
  BetterList { part: next.part, limits, plan }
}

spec fn after_taking(entered: Airline, offer: BetterList) -> Airline {
  var taken = entered
  taken.set_limits(entered.parts[offer.part], offer.limits)
  taken
}

// The airline's check sees to it that no two parts have one id.
pub proof fn taking_an_offer_gives_its_list(entered: Airline, current: Plan, next: Purchase) {
  require every later, part in entered.parts { entered.parts[..later].all(it => it.id != part.id) }
  claim if forecast_all(entered.parts, entered.fleets) returns before
      and BetterList.find(
        before,
        entered.weights.in_order(entered.fleets),
        entered.budget,
        entered.charge(),
        current,
        next,
      ) returns some(offer)
      and after_taking(entered, offer) returns taken
      and forecast_all(taken.parts, taken.fleets) returns after
      and Plan.of(
        after,
        taken.weights.in_order(taken.fleets),
        taken.budget,
        taken.charge(),
      ) returns list {
    list == offer.plan
  }

  if forecast_all(entered.parts, entered.fleets) returns before
      and BetterList.find(
        before,
        entered.weights.in_order(entered.fleets),
        entered.budget,
        entered.charge(),
        current,
        next,
      ) returns some(offer)
      and after_taking(entered, offer) returns taken
      and forecast_all(taken.parts, taken.fleets) returns after {
    prove taken.charge() == entered.charge() and taken.budget == entered.budget
    prove identical(after, with_limits_at(before, offer.part, offer.limits))
  }
}
