import ./money { Budget }
import ./sketches { LimitsSketch, Sketch, plain_lack }

test "the required cost is the least budget that meets every minimum" (
  sketch: Sketch,
  limits: LimitsSketch,
) {
  drawn = sketch.drawn_with(limits)
  forecasts = forecast.forecast_all(drawn.parts, drawn.fleets)
  cost = required_cost(forecasts)
  expect cost == drawn.parts.sum(part => part.price * plain_lack(part, part.owned))

  for budget in [drawn.budget, Budget(cost), Budget(max(cost - 0.01, 0))] {
    plan = Plan.of(forecasts, drawn.weights.in_order(drawn.fleets), budget)
    lacking = List.filled_by(drawn.parts.size, part => Shortfall {
      part,
      units: plain_lack(drawn.parts[part], drawn.parts[part].owned + plan.quantities[part]),
    })

    short = shortfalls(plan, forecasts)
    expect short == lacking.filter(it => it.units > 0) and short.is_empty() == (budget >= cost)
    expect short.is_empty() or plan.purchases.all(it => it.is_required)
  }
}
