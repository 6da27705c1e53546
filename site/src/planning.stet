// What's worked out from the workbook.
import ./curve { Curve }
import ./forecast
import ./minimums
import ./money { Funds }
import ./plan { Plan }
import ./workbook

pub live forecasts = forecast.forecast_all(workbook.parts, workbook.fleets)
pub live plan = Plan.of(@forecasts, workbook.weights, workbook.budget)
pub live bought = Curve.of(@plan.purchases, @forecasts, workbook.fleets.size)

pub live required_cost = minimums.required_cost(@forecasts)
pub live shortfalls = minimums.shortfalls(@plan, @forecasts)

// What would be bought if money were no object. A list follows this until a unit doesn't fit.
pub live unlimited = Curve.of(
  Plan.of(@forecasts, workbook.weights, Funds(money.ample_funds)).purchases,
  @forecasts,
  workbook.fleets.size,
)
