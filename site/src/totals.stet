// The proofs that a download's costs add up to the total that's shown for it. None of this runs.
import ./airline { Fleet, Part, Weight, Weighting }
import ./comparison { Comparison, Row }
import ./forecast { Forecast, forecast_all }
import ./money { Budget, Charge }
import ./order { Order }
import ./plan { Plan }

// The sum of the download's last column.
spec fn total_of(order: Order) -> Int {
  order.lines.sum(line => line.cost.units) + (order.delivery else 0).units
}

pub proof fn a_list_downloads_at_its_cost(
  parts: [Part],
  fleets: [Fleet],
  weights: [Weight],
  budget: Budget,
  charge: Charge,
) {
  claim if forecast_all(parts, fleets) returns forecasts
      and Plan.of(forecasts, weights, budget, charge) returns list
      and Order.of(parts, list.quantities, charge) returns order {
    total_of(order) == list.spent.units
  }

  if forecast_all(parts, fleets) returns forecasts
      and Plan.of(forecasts, weights, budget, charge) returns list {
    order_adds_up(parts, forecasts, list.quantities, charge)
  }
}

pub proof fn the_safe_order_downloads_at_its_cost(
  parts: [Part],
  fleets: [Fleet],
  weightings: [Weighting],
  budget: Budget,
  charge: Charge,
) {
  claim if forecast_all(parts, fleets) returns forecasts
      and Comparison.of(weightings, fleets, forecasts, budget, charge) returns compared
      and compared.agreed_quantities() returns quantities
      and compared.agreed_cost() returns cost
      and Order.of(parts, quantities, charge) returns order {
    total_of(order) == cost.units
  }

  if forecast_all(parts, fleets) returns forecasts
      and Comparison.of(weightings, fleets, forecasts, budget, charge) returns compared
      and compared.agreed_quantities() returns quantities {
    prove every row in compared.rows { quantities[row.part] == row.agreed }
    rows_add_up(compared.rows, quantities, forecasts)
    order_adds_up(parts, forecasts, quantities, charge)
  }
}

proof fn order_adds_up(parts: [Part], forecasts: [Forecast], quantities: [Size], charge: Charge) {
  require forecasts.size == parts.size, quantities.size == parts.size
  require every at, part in parts { forecasts[at].part.price == part.price }
  claim if Order.of(parts, quantities, charge) returns order {
    total_of(order)
      == plan.bill(quantities, forecasts)
        + if quantities.any(it => it > 0) { charge.units } else { 0 }
  }

  if Order.of(parts, quantities, charge) returns order {
    prove order.lines.sum(line => line.cost.units) == plan.bill(quantities, forecasts)
  }
}

// The comparison's rows are the same parts in another order.
proof fn rows_add_up(rows: [Row], quantities: [Size], forecasts: [Forecast]) {
  require rows.size == forecasts.size, quantities.size == forecasts.size
  require is_permutation(rows.map(row => Int(row.part)), range_list(0, rows.size))
  require every row in rows {
    row.part < forecasts.size
      and row.agreed == quantities[row.part]
      and row.agreed_cost.units == row.agreed * forecasts[row.part].part.price.units
  }

  claim rows.sum(row => row.agreed_cost.units) == plan.bill(quantities, forecasts)
  claim rows.any(row => row.agreed > 0) == quantities.any(it => it > 0)

  permutation_sum(
    rows.map(row => Int(row.part)),
    range_list(0, rows.size),
    part => quantities[part] * forecasts[part].part.price.units,
  )
  permutation_sum(
    rows.map(row => Int(row.part)),
    range_list(0, rows.size),
    part => Int(quantities[part]),
  )
  prove rows.sum(row => Int(row.agreed)) == quantities.sum()
}
