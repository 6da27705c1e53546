import ./samples { small_forecasts, with_weightings }

fn compare(weights: [[Weight; 2]], budget: Budget) -> Comparison {
  airline = with_weightings(weights)
  Comparison.of(airline.weightings, airline.fleets, small_forecasts(), budget)
}

test "the agreed parts come first, with the most money at the top" {
  // Both have $3,000 agreed, and the propellers have more that is in dispute.
  comparison = compare([[1, 1], [5, 1]], 10_000)
  expect comparison.rows.map(row => "{row.name} {row.agreed} {row.verdict.name}")
    == ["Propeller 1 always", "Valve 6 always", "Generator 0 sometimes"]
  expect comparison.agreed_units() == 7 and comparison.agreed_cost() == 6000
}

test "ordering what's agreed rules out none of the plans" (
  weights: [[Weight; 2]; 3],
  dollars: u16,
) {
  budget = Budget(Usd.units(Int(dollars) * 100))
  comparison = compare(weights, budget)
  expect comparison.agreed_cost() <= budget
  for trial in comparison.trials {
    expect comparison.rows.all(row => row.agreed <= trial.plan.quantities[row.part])
  }
}

test "with no weightings, nothing is agreed" { expect compare([], 10_000).agreed_units() == 0 }
