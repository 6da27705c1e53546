import ./money { Budget }
import ./sketches { LimitsSketch, Sketch, plain_lack, with_charge }

test "the required cost is the least budget that meets every minimum" (
  sketch: Sketch,
  limits: LimitsSketch,
  cents: u16,
) {
  drawn = with_charge(sketch.drawn_with(limits), each(0, cents))
  forecasts = forecast.forecast_all(drawn.parts, drawn.fleets)
  cost = required_cost(forecasts, drawn.charge())
  spares = drawn.parts.sum(part => part.price * plain_lack(part, part.owned))
  expect cost == if spares == 0 { 0 } else { spares + drawn.charge() }

  for budget in [drawn.budget, Budget(cost), Budget(max(cost - 0.01, 0))] {
    plan = Plan.of(forecasts, drawn.weights.in_order(drawn.fleets), budget, drawn.charge())
    lacking = List.filled_by(drawn.parts.size, part => Shortfall {
      part,
      units: plain_lack(drawn.parts[part], drawn.parts[part].owned + plan.quantities[part]),
    })

    short = shortfalls(plan, forecasts)
    expect short == lacking.filter(it => it.units > 0) and short.is_empty() == (budget >= cost)
    expect short.is_empty() or plan.purchases.all(it => it.is_required)
  }
}
