// What's worked out from the workbook.
import ./forecast
import ./plan { Plan }
import ./workbook

pub live forecasts = forecast.forecast_all(workbook.parts, workbook.fleets)
pub live budget = workbook.budget
pub live plan = Plan.of(@forecasts, workbook.weights, @budget)
