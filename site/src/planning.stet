// What's worked out from the workbook.
import ./curve { Curve }
import ./forecast
import ./minimums
import ./money { Funds }
import ./plan { Plan }
import ./workbook

pub live forecasts = forecast.forecast_all(workbook.parts, workbook.fleets)
pub live plan = Plan.of(@forecasts, workbook.weights, workbook.budget, workbook.charge)
pub live bought = Curve.of(@plan.purchases, @forecasts, workbook.fleets.size)

// The days a year that a list leaves. The running totals of a curve can be a hair off these.
pub fn days_left_by(list: Plan) -> F64 { forecast.in_days(list.waiting(@forecasts)) }

pub live required_cost = minimums.required_cost(@forecasts, workbook.charge)
pub live shortfalls = minimums.shortfalls(@plan, @forecasts)

// What would be bought if money were no object, within the stock limits. A list follows this until
// a unit doesn't fit.
pub live without_budget = Curve.of(
  Plan.of(@forecasts, workbook.weights, Funds(money.ample_funds), workbook.charge).purchases,
  @forecasts,
  workbook.fleets.size,
)

// The first unit of that curve that the budget doesn't cover.
pub live next_in_line = @without_budget.first_past(workbook.budget)
