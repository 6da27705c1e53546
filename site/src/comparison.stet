// The plans that the saved weightings lead to, side by side.
import fields
import ./agreement { Agreement, Verdict }
import ./airline { Fleet, Weight, Weighting }
import ./forecast { Forecast }
import ./money { Budget, Charge, Usd }
import ./plan { Outcome, Plan }

// `weights` and `outcomes` have an item for each fleet.
pub data Trial { weighting: Weighting, weights: List<Weight>, plan: Plan, outcomes: List<Outcome> }

// One part. `quantities` has an item for each trial, and `agreed` is what they all buy.
pub data Row {
  part: Size,
  name: Text,
  verdict: Verdict,
  quantities: List<Size>,
  agreed: Size,
  agreed_cost: Usd,
  highest_cost: Usd,
}

pub Row is fields.Fields

// Whether every trial buys at least this many of a part, and one of them buys no more.
spec fn is_fewest(quantity: Int, part: Int, trials: [Trial]) -> Bool {
  if trials.is_empty() { return quantity == 0 }
  trials.all(trial => trial.plan.quantities.get(part) is some(bought) and quantity <= bought)
    and trials.any(trial => trial.plan.quantities.get(part) == some(quantity))
}

spec fn is_true_to(row: Row, trials: [Trial]) -> Bool {
  row.quantities.size == trials.size
    and (every at, trial in trials { trial.plan.quantities.get(row.part) == row.quantities[at] })
    and is_fewest(row.agreed, row.part, trials)
    and (row.verdict is :always) == (not trials.is_empty() and row.quantities.all(it => it > 0))
    and (row.verdict is :not_at_all) == row.quantities.all(it => it == 0)
}

// `delivery` is the charge that the safe order pays.
pub type Comparison {
  pub readonly trials: List<Trial>,
  pub readonly rows: List<Row>,
  pub readonly delivery: Charge,
}
  // Each part has one row, which says what the trials' plans buy of it.
  claim is_permutation(@rows.map(row => Int(row.part)), range_list(0, @rows.size))
  claim every row in @rows { is_true_to(row, @trials) }

pub fn Comparison.of(
  weightings: [Weighting],
  fleets: [Fleet],
  forecasts: [Forecast],
  budget: Budget,
  charge: Charge,
) -> Comparison {
  // Each weighting is tried, with its own weights and the whole budget.
  claim result.trials.size == weightings.size
  claim every at, trial in result.trials {
    trial.weighting == weightings[at]
      and trial.weights == weightings[at].weights.in_order(fleets)
      and trial.plan == Plan.of(forecasts, trial.weights, budget, charge)
      and identical(trial.outcomes, trial.plan.outcomes(forecasts, fleets.size))
  }

  claim result.rows.size == forecasts.size
  claim every row in result.rows {
    row.part < forecasts.size
      and row.name == forecasts[row.part].part.name
      and row.agreed_cost.units == row.agreed * forecasts[row.part].part.price.units
      and row.highest_cost.units
        == (row.quantities.max() else 0) * forecasts[row.part].part.price.units
  }

  // The safe order pays the charge once if it has any spare, and with that it's within the budget.
  claim result.delivery == if result.rows.any(row => row.agreed > 0) { charge } else { 0 }
  claim result.agreed_cost() <= budget

  trials = weightings.map(weighting => {
    weights = weighting.weights.in_order(fleets)
    plan = Plan.of(forecasts, weights, budget, charge)
    Trial { weighting, weights, outcomes: plan.outcomes(forecasts, fleets.size), plan }
  })

  var rows = List.filled_by(forecasts.size, part => row_for(part, forecasts[part], trials))
  prove rows.sum(row => row.agreed_cost.units) <= budget.units by {
    if trials.first() is some(trial) { costs_no_more(rows, trial.plan.quantities, forecasts) }
  }

  prove rows.map(row => Int(row.part)) == range_list(0, rows.size)
  spec unsorted = rows
  rows.sort_by(row => (Int(row.verdict), -row.agreed_cost.units, -row.highest_cost.units))
  proof permutation_map(rows, unsorted, row => Int(row.part))
  Comparison { trials, rows, delivery: money.delivery_for(rows.sum(row => row.agreed), charge) }
}

proof fn costs_no_more(rows: [Row], quantities: [Size], forecasts: [Forecast]) {
  require rows.size == forecasts.size, quantities.size >= forecasts.size
  require every part, row in rows {
    row.agreed_cost.units <= quantities[part] * forecasts[part].part.price.units
  }

  claim rows.sum(row => row.agreed_cost.units) <= plan.bill(quantities, forecasts)

  if rows.size > 0 {
    costs_no_more(rows[..rows.size - 1], quantities, forecasts[..rows.size - 1])
  }
}

fn row_for(part: Size, forecast: Forecast, trials: [Trial]) -> Row {
  claim result.part == part and is_true_to(result, trials)

  quantities = trials.map(trial => trial.plan.quantities[part])
  agreement = Agreement.of(quantities)
  Row {
    part,
    name: forecast.part.name,
    verdict: agreement.verdict(),
    quantities,
    agreed: agreement.fewest,
    agreed_cost: forecast.part.price * agreement.fewest,
    highest_cost: forecast.part.price * agreement.most,
  }
}

pub fn Comparison.agreed_units(self) -> Int { @rows.sum(row => row.agreed) }

pub fn Comparison.agreed_cost(self) -> Usd { @rows.sum(row => row.agreed_cost) + @delivery }

// These are in the parts' own order, as a plan's are.
pub fn Comparison.agreed_quantities(self) -> List<Size> {
  claim result.size == @rows.size
  claim every part, quantity in result { is_fewest(quantity, part, @trials) }

  in_order = @rows.sorted_by(row => row.part)
  proof permutation_sorted(
    in_order.map(row => Int(row.part)),
    range_list(0, @rows.size),
    (a, b) => a < b,
  )

  // Each part has one row, so sorting puts it at its own position.
  prove every part, row in in_order { row.part == part and is_true_to(row, @trials) }
  in_order.map(row => row.agreed)
}
