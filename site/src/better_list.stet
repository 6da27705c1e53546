// The one other list that the page tries, which makes room for the unit that's next in line.
import big { Integer }
import ./airline { Limits, Stock, Weight }
import ./forecast { Forecast }
import ./minimums
import ./money { Funds }
import ./plan { Plan }
import ./poisson
import ./shopping { Purchase }

// `plan` is the list once the part at this position has these limits.
pub data BetterList { part: Size, limits: Limits, plan: Plan }

// `current` is the plan for these forecasts, weights and budget, and `next` is next in line.
pub fn BetterList.find(
  forecasts: [Forecast],
  weights: [Weight],
  budget: Funds,
  current: Plan,
  next: Purchase,
) -> BetterList? {
  // A unit that's required already can't raise the minimum, and mustn't lower it.
  if next.is_required { return none }

  limits = Limits {
    minimum: try Stock.of(next.held + 1),
    maximum: forecasts[next.part].part.maximum,
  }

  var raised: List<Forecast> = forecasts
  raised[next.part] = forecasts[next.part].with_limits(limits)
  raised[next.part].part.check_limits() catch _ { return none }
  if airline.total_of_minimums(raised.map(it => it.part)) > airline.max_minimums { return none }

  plan = Plan.of(raised, weights, budget)
  is_better = minimums.shortfalls(plan, raised).is_empty()
    and plan.waiting(forecasts) + poisson.seconds_a_day <= current.waiting(forecasts)
    and weighted_waiting(plan, forecasts, weights)
        .compare(weighted_waiting(current, forecasts, weights))
      < 0
  if is_better { BetterList { part: next.part, limits, plan } } else { none }
}

// Each part's weighted waiting is a fraction over its flying hours. This is their sum times all of
// those hours, so that no rounding can settle a tie.
fn weighted_waiting(plan: Plan, forecasts: [Forecast], weights: [Weight]) -> Integer {
  var total = Integer.from_int(0), scale = Integer.from_int(1)
  for at, forecast in forecasts {
    flying = forecast.candidate(weights).flying
    own = scale.mul_int(forecast.waiting_after(plan.quantities[at])).mul_int(flying.weighted)
    total = total.mul_int(flying.all).add(own)
    scale = scale.mul_int(flying.all)
  }

  total
}
