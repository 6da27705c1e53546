// What the minimums call for, and what a list leaves them short of.
import ./forecast { Forecast, stock_to_reach }
import ./money { Usd }
import ./plan { Plan }

// How many more units it takes to bring a part up to its minimum, once this many are bought.
pub spec fn lack(forecast: Forecast, bought: Int) -> Int {
  max(stock_to_reach(forecast) - forecast.part.owned - bought, 0)
}

fn short_by(forecast: Forecast, bought: Size) -> Int {
  claim result == lack(forecast, bought)

  max(forecast.required_stock() - forecast.part.owned - bought, 0)
}

// The least budget that meets every minimum.
pub fn required_cost(forecasts: [Forecast]) -> Usd {
  claim result.units == forecasts.sum(it => lack(it, 0) * it.part.price.units)

  Usd.units(forecasts.sum(it => short_by(it, 0) * it.part.price.units))
}

// `part` is a position.
pub data Shortfall { part: Size, units: Int }

pub fn shortfalls(plan: Plan, forecasts: [Forecast]) -> List<Shortfall> {
  // A part is named just when it's short, and with the number that it lacks.
  claim every it in result {
    it.part < forecasts.size
      and it.units == lack(forecasts[it.part], plan.quantities[it.part])
      and it.units > 0
  }

  claim every part, forecast in forecasts {
    lack(forecast, plan.quantities[part]) == 0 or result.any(it => it.part == part)
  }

  var short = List<Shortfall>()
  for part, forecast in forecasts {
    units = short_by(forecast, plan.quantities[part])
    if units > 0 { short.push(Shortfall { part, units }) }
  }

  short
}
