import ./samples { small_forecasts, with_weightings }
import ./sketches { Sketch }

fn compare(weights: [[Weight; 2]], budget: Budget, charge: Charge = 0) -> Comparison {
  airline = with_weightings(weights)
  Comparison.of(airline.weightings, airline.fleets, small_forecasts(), budget, charge)
}

test "the agreed parts come first, with the most money at the top" {
  // Both have $3,000 agreed, and the propellers have more that is in dispute.
  comparison = compare([[1, 1], [5, 1]], 10_000)
  expect comparison.rows.map(row => "{row.name} {row.agreed} {row.verdict.name}")
    == ["Propeller 1 always", "Valve 6 always", "Generator 0 sometimes"]
  expect comparison.agreed_units() == 7 and comparison.agreed_cost() == 6000
}

test "ordering what's agreed rules out none of the plans" (
  weights: [[Weight; 2]; 3],
  dollars: u16,
  cents: u16,
) {
  budget = Budget(Usd.units(Int(dollars) * 100))
  comparison = compare(weights, budget, charge: Charge(Usd.units(each(0, cents))))
  expect comparison.agreed_cost() <= budget
  for trial in comparison.trials {
    expect comparison.rows.all(row => row.agreed <= trial.plan.quantities[row.part])
  }
}

test "with no weightings, nothing is agreed" { expect compare([], 10_000).agreed_units() == 0 }

test "an empty safe order pays no delivery, even if a weighting's list does" {
  comparison = compare([[1, 1], [0, 0]], 10_500, charge: 500)
  expect comparison.trials.map(trial => trial.plan.spent) == [10_500, 0]
  expect comparison.agreed_cost() == 0 and compare([], 10_500, charge: 500).agreed_cost() == 0
}

test "the safe order is the fewest of each part that any weighting buys when it's in use" (
  sketch: Sketch,
) {
  drawn = sketch.drawn()
  forecasts = forecast.forecast_all(drawn.parts, drawn.fleets)
  comparison = Comparison.of(drawn.weightings, drawn.fleets, forecasts, drawn.budget, 0)

  // The weightings were saved last to first.
  plans = sketch.weightings.reversed().map(weights => Plan.of(forecasts, weights, drawn.budget, 0))
  expect comparison.trials.map(trial => trial.plan) == plans
  expect comparison.rows.size == drawn.parts.size

  for at, part in drawn.parts {
    bought = plans.map(plan => plan.quantities[at])
    row = comparison.rows.first_where(it => it.name == part.name) else panic("it has no row")
    expect row.quantities == bought and comparison.agreed_quantities()[at] == bought.min()
    expect (row.verdict == :always) == bought.all(quantity => quantity > 0)
  }
}
