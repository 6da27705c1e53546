import ./airline { Weight }
import ./plan { Plan }
import ./samples { small_curve }
import ./sketches { Sketch, are_near, plain_days }

test "the curve passes through the waiting that's left after each unit" {
  curve = small_curve(10_000)
  expected = [1587.09, 1380.31, 1244.83, 1166.41, 850.80, 810.41, 593.60, 574.94, 567.14, 564.17]
  expect curve.days_before().is_near(1865.18, 0.01) and curve.steps.size == expected.size
  for at, step in curve.steps { expect total(step.days).is_near(expected[at], 0.01) }
  expect curve.steps[4].days[0].is_near(418.57, 0.01)
    and curve.steps[4].days[1].is_near(432.23, 0.01)
}

test "with nothing bought, the waiting stays as it was" {
  curve = small_curve(0)
  expect curve.days_after() == curve.days_before() and curve.reach() == 0
}

test "the curve's reach ends where under 1% of the waiting is left" {
  expect small_curve(1_000_000).reach() == 31_000
}

test "no step makes any fleet wait longer" (budget: money.Budget, weights: [Weight; 2]) {
  curve = small_curve(budget, weights)
  var before = curve.start
  for step in curve.steps {
    expect step.days[0] <= before[0] and step.days[1] <= before[1]
    before = step.days
  }
}

test "every fleet's waiting follows a plain model, and never rises" (sketch: Sketch, cents: u16) {
  drawn = sketches.with_charge(sketch.drawn(), each(0, cents))
  forecasts = forecast.forecast_all(drawn.parts, drawn.fleets)
  plan = Plan.of(forecasts, drawn.weights.in_order(drawn.fleets), drawn.budget, drawn.charge())
  curve = Curve.of(plan.purchases, forecasts, drawn.fleets.size)
  expect curve.steps.map(step => step.purchase) == plan.purchases and curve.cost() == plan.spent
  expect curve.delivery == plan.delivery

  var quantities = drawn.parts.map(_ => Size(0)), before = curve.start
  expect are_near(curve.start, plain_days(drawn, quantities))
  for step in curve.steps {
    quantities[step.purchase.part] += 1
    expect are_near(step.days, plain_days(drawn, quantities))
    for fleet, days in step.days { expect days <= before[fleet] }
    before = step.days
  }
}

test "the curve's reach takes in required units that prevent nothing" {
  airline = samples.limited(
    samples.limited(samples.crowded_airline(), "Valve", minimum: 30),
    "Generator",
    maximum: 0,
  )
  forecasts = forecast.forecast_all(airline.parts, airline.fleets)
  plan = Plan.of(forecasts, [each(0, 1)], airline.budget, 0)
  expect Curve.of(plan.purchases, forecasts, 1).reach() == 50_400
}
