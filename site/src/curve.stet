// How the waiting falls as each unit of a list is bought.
import ./forecast { Forecast }
import ./money { Usd }
import ./shopping { Purchase }

// `days` has each fleet's waiting a year, once the purchase has been made. Steps are numbered
// from 1.
pub data Step { number: Int, purchase: Purchase, days: List<F64> }

// `start` has each fleet's waiting with only the stock that's owned. `delivery` is the money that
// goes before the first spare's price, and prevents nothing.
pub data Curve { start: List<F64>, delivery: Usd, steps: List<Step> }

pub fn Curve.of(purchases: [Purchase], forecasts: [Forecast], fleet_count: Size) -> Curve {
  shares = forecasts.map(it => List.filled_by(fleet_count, fleet => it.share_of(fleet)))
  var days = List.filled(fleet_count, 0.0)
  for part, forecast in forecasts {
    add_shares(edit days, shares[part], forecast.days_waiting(forecast.part.owned))
  }

  delivery: Usd = if purchases.first() is some(first) { first.spent - first.price } else { 0 }
  var curve = Curve { start: days, delivery, steps: [] }
  for at, purchase in purchases {
    prevented = forecasts[purchase.part].days_prevented(purchase.held)
    add_shares(edit days, shares[purchase.part], -prevented)
    curve.steps.push(Step { number: at + 1, purchase, days })
  }

  curve
}

fn add_shares(edit days: List<F64>, shares: [F64], amount: F64) {
  for fleet, share in shares { days[fleet] += share * amount }
}

pub fn total(days: [F64]) -> F64 {
  var sum = 0.0
  for fleet_days in days { sum += fleet_days }
  sum
}

pub fn Curve.days_before(self) -> F64 { total(@start) }

pub fn Curve.days_after(self) -> F64 {
  if @steps.last() is some(step) { total(step.days) } else { @days_before() }
}

pub fn Curve.cost(self) -> Usd { @steps.last()?.purchase.spent else 0 }

// The first step that this much money doesn't cover.
pub fn Curve.first_past(self, amount: Usd) -> Step? {
  @steps.get(@steps.partition_point(step => step.purchase.spent <= amount))
}

// The money that it takes to buy the required units, and prevent 99% of what the whole list does.
// The rest of a curve is flat.
pub fn Curve.reach(self) -> Usd {
  whole = @steps.sum(step => step.purchase.saving)
  required = @steps.count(step => step.purchase.is_required)
  var prevented = 0
  for step in @steps {
    prevented += step.purchase.saving
    if prevented * 100 >= whole * 99 and step.number >= required { return step.purchase.spent }
  }

  0
}
