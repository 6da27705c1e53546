// What the minimums call for, and what a list leaves them short of.
import ./airline { Weight, limits_agree }
import ./forecast { Forecast, stock_to_reach }
import ./money { Charge, Funds, Usd }
import ./plan { Choice, Plan }

// How many more units it takes to bring a part up to its minimum, once this many are bought.
pub spec fn lack(forecast: Forecast, bought: Int) -> Int {
  max(stock_to_reach(forecast) - forecast.part.owned - bought, 0)
}

fn short_by(forecast: Forecast, bought: Size) -> Int {
  claim result == lack(forecast, bought)

  max(forecast.required_stock() - forecast.part.owned - bought, 0)
}

spec fn cost_of_lacks(forecasts: [Forecast]) -> Int {
  range_list(0, forecasts.size)
    .sum(part => lack(forecasts[part], 0) * forecasts[part].part.price.units)
}

// Nothing has to be delivered if nothing is lacking.
spec fn budget_needed(forecasts: [Forecast], charge: Charge) -> Int {
  if cost_of_lacks(forecasts) == 0 { 0 } else { cost_of_lacks(forecasts) + charge.units }
}

pub spec fn are_all_met(quantities: [Size], forecasts: [Forecast]) -> Bool {
  every part, forecast in forecasts { lack(forecast, quantities[part]) == 0 }
}

// The least budget that meets every minimum.
pub fn required_cost(forecasts: [Forecast], charge: Charge) -> Usd {
  claim result.units == budget_needed(forecasts, charge)

  spares = Usd.units(forecasts.sum(it => short_by(it, 0) * it.part.price.units))
  if spares == 0 { 0 } else { spares + charge }
}

// `part` is a position.
pub data Shortfall { part: Size, units: Int }

pub fn shortfalls(plan: Plan, forecasts: [Forecast]) -> List<Shortfall> {
  // A part is named just when it's short, and with the number that it lacks.
  claim every it in result {
    it.part < forecasts.size
      and it.units == lack(forecasts[it.part], plan.quantities[it.part])
      and it.units > 0
  }

  claim every part, forecast in forecasts {
    lack(forecast, plan.quantities[part]) == 0 or result.any(it => it.part == part)
  }

  var short = List<Shortfall>()
  for part, forecast in forecasts {
    units = short_by(forecast, plan.quantities[part])
    if units > 0 { short.push(Shortfall { part, units }) }
  }

  short
}

// While a minimum is unmet, no part gets more than it takes to reach its own.
pub proof fn nothing_else_is_bought_while_one_is_unmet(
  forecasts: [Forecast],
  weights: [Weight],
  budget: Funds,
  charge: Charge,
) {
  claim if Plan.of(forecasts, weights, budget, charge) returns plan
      and not are_all_met(plan.quantities, forecasts) {
    every part, forecast in forecasts { plan.quantities[part] <= lack(forecast, 0) }
  }

  if Plan.of(forecasts, weights, budget, charge) returns plan
      and not are_all_met(plan.quantities, forecasts) {
    only_required_so_far(
      Choice { list: plan.purchases, forecasts, weights, budget, charge },
      plan.purchases.size,
    )
  }
}

// A part that's short now was short at every earlier step, so each of those bought a required unit.
proof fn only_required_so_far(choice: Choice, steps: Int) {
  require 0 <= steps <= choice.list.size
  require every step, purchase in choice.list { choice.up_to(step).calls_for(purchase) }
  require not choice.up_to(steps).meets_minimums()
  claim every part, forecast in choice.forecasts {
    choice.list[..steps].count(it => it.part == part) <= lack(forecast, 0)
  }

  if steps > 0 { only_required_so_far(choice, steps - 1) }
}

// The airline's check sees to it that no minimum is above its maximum.
pub proof fn all_are_met_just_when_the_budget_covers_them(
  forecasts: [Forecast],
  weights: [Weight],
  budget: Funds,
  charge: Charge,
) {
  require forecasts.all(it => limits_agree(it.part))
  claim if Plan.of(forecasts, weights, budget, charge) returns plan {
    are_all_met(plan.quantities, forecasts) == (budget_needed(forecasts, charge) <= budget.units)
  }

  if Plan.of(forecasts, weights, budget, charge) returns made {
    if are_all_met(made.quantities, forecasts) {
      // The list has all that was lacking, and is within the budget.
      meeting_costs_no_less(made.quantities, forecasts)
    } else {
      // The next unit of a part that's short would have been bought if it had fitted.
      short = range_list(0, forecasts.size)
          .first_where(part => lack(forecasts[part], made.quantities[part]) > 0)
        else 0
      nothing_else_is_bought_while_one_is_unmet(forecasts, weights, budget, charge)
      a_lack_is_unpaid(made.quantities, forecasts, short)
    }
  }
}

proof fn meeting_costs_no_less(quantities: [Size], forecasts: [Forecast]) {
  require quantities.size >= forecasts.size, are_all_met(quantities, forecasts)
  claim cost_of_lacks(forecasts) <= plan.bill(quantities, forecasts)

  if forecasts.size > 0 {
    meeting_costs_no_less(quantities, forecasts[..forecasts.size - 1])
  }
}

proof fn a_lack_is_unpaid(quantities: [Size], forecasts: [Forecast], short: Int) {
  require quantities.size >= forecasts.size
  require every part, forecast in forecasts { quantities[part] <= lack(forecast, 0) }
  claim plan.bill(quantities, forecasts) <= cost_of_lacks(forecasts)
  claim if 0 <= short < forecasts.size and quantities[short] < lack(forecasts[short], 0) {
    plan.bill(quantities, forecasts) + forecasts[short].part.price.units <= cost_of_lacks(forecasts)
  }

  if forecasts.size > 0 {
    a_lack_is_unpaid(quantities, forecasts[..forecasts.size - 1], short)
  }
}
