// The plans that the saved weightings lead to, side by side.
import fields
import ./agreement { Agreement, Verdict }
import ./airline { Fleet, Weight, Weighting }
import ./forecast { Forecast }
import ./money { Budget, Usd }
import ./plan { Outcome, Plan }

// `weights` and `outcomes` have an item for each fleet.
pub data Trial { weighting: Weighting, weights: List<Weight>, plan: Plan, outcomes: List<Outcome> }

// One part. `quantities` has an item for each trial, and `agreed` is what they all buy.
pub data Row {
  part: Size,
  name: Text,
  verdict: Verdict,
  quantities: List<Size>,
  agreed: Size,
  agreed_cost: Usd,
  highest_cost: Usd,
}

pub Row is fields.Fields

pub data Comparison { trials: List<Trial>, rows: List<Row> }

pub fn Comparison.of(
  weightings: [Weighting],
  fleets: [Fleet],
  forecasts: [Forecast],
  budget: Budget,
) -> Comparison {
  trials = weightings.map(weighting => {
    weights = weighting.weights.in_order(fleets)
    plan = Plan.of(forecasts, weights, budget)
    Trial { weighting, weights, outcomes: plan.outcomes(forecasts, fleets.size), plan }
  })

  var rows = List.filled_by(forecasts.size, part => row_for(part, forecasts[part], trials))
  rows.sort_by(row => (Int(row.verdict), -row.agreed_cost.units, -row.highest_cost.units))
  Comparison { trials, rows }
}

fn row_for(part: Size, forecast: Forecast, trials: [Trial]) -> Row {
  quantities = trials.map(trial => trial.plan.quantities[part])
  agreement = Agreement.of(quantities)
  Row {
    part,
    name: forecast.part.name,
    verdict: agreement.verdict(),
    quantities,
    agreed: agreement.fewest,
    agreed_cost: forecast.part.price * agreement.fewest,
    highest_cost: forecast.part.price * agreement.most,
  }
}

pub fn Comparison.agreed_units(self) -> Int { @rows.sum(row => row.agreed) }

pub fn Comparison.agreed_cost(self) -> Usd { @rows.sum(row => row.agreed_cost) }

// These are in the parts' own order, as a plan's are.
pub fn Comparison.agreed_quantities(self) -> List<Size> {
  @rows.sorted_by(row => row.part).map(row => row.agreed)
}
