// What to buy with a budget, and what that does for each fleet.
import ./airline { Limits, Weight }
import ./forecast { Forecast }
import ./money { Charge, Funds, Usd }
import ./shopping { Candidate, Purchase }

// `purchases` is in the order of buying, and `quantities` has an item for each part. `spent` is the
// whole cost, of which `delivery` is the charge that the order pays.
pub data Plan { purchases: List<Purchase>, quantities: List<Size>, delivery: Charge, spent: Usd }

pub spec fn bill(quantities: [Size], forecasts: [Forecast]) -> Int {
  range_list(0, forecasts.size).sum(part => quantities[part] * forecasts[part].part.price.units)
}

// What the buyer has to choose from, when part of her list has been drawn up.
pub spec data Choice {
  list: [Purchase],
  forecasts: [Forecast],
  weights: [Weight],
  budget: Funds,
  charge: Charge,
}

pub spec fn Choice.up_to(self, step: Int) -> Choice { Choice { ..self, list: @list[..step] } }

pub spec fn Choice.price(self, part: Int) -> Int { @forecasts[part].part.price.units }

// This counts what's owned as well as what's on the list.
pub spec fn Choice.stock(self, part: Int) -> Int {
  @forecasts[part].part.owned + @list.count(purchase => purchase.part == part)
}

// The weighted waiting that one more unit prevents is `saving / hours`.
pub spec fn Choice.saving(self, part: Int) -> Int {
  forecast.weighted_saving(@forecasts[part], @weights, @stock(part))
}

pub spec fn Choice.hours(self, part: Int) -> Int { forecast.all_hours(@forecasts[part]) }

pub spec fn Choice.is_short(self, part: Int) -> Bool {
  @stock(part) < forecast.stock_to_reach(@forecasts[part])
}

pub spec fn Choice.meets_minimums(self) -> Bool {
  every part in 0..@forecasts.size { not @is_short(part) }
}

pub spec fn Choice.has_room(self, part: Int) -> Bool {
  if @forecasts[part].part.maximum is some(maximum) { @stock(part) < maximum } else { true }
}

// Whether one more unit is called for, is within the part's maximum, and fits the budget along with
// the delivery. Unless it's required, it has to wait for every minimum, and prevent a real minute a
// year among the fleets that have any weight.
pub spec fn Choice.allows(self, part: Int) -> Bool {
  (@is_short(part)
      or @meets_minimums() and forecast.prevents_a_minute(@forecasts[part], @weights, @stock(part)))
    and @has_room(part)
    and @list.sum(purchase => purchase.price.units) + @price(part) + @charge.units <= @budget.units
}

// This is above 0 if the part prevents more weighted waiting for its price than the rival does.
pub spec fn Choice.lead(self, part: Int, rival: Int) -> Int {
  @saving(part) * (@price(rival) * @hours(rival)) - @saving(rival) * (@price(part) * @hours(part))
}

// Whether no part prevents more for its price, nor as much if it was entered earlier.
pub spec fn Choice.is_best(self, part: Int) -> Bool {
  every rival in 0..@forecasts.size {
    not @allows(rival) or @lead(part, rival) > 0 or @lead(part, rival) == 0 and part <= rival
  }
}

// Whether this is the unit to buy next, and says the right things about itself.
pub spec fn Choice.calls_for(self, purchase: Purchase) -> Bool {
  purchase.part < @forecasts.size
    and @allows(purchase.part)
    and @is_best(purchase.part)
    and purchase.is_required == @is_short(purchase.part)
    and purchase.price.units == @price(purchase.part)
    and purchase.saving == @saving(purchase.part) / @hours(purchase.part)
}

// `weights` has an item for each fleet.
pub fn Plan.of(forecasts: [Forecast], weights: [Weight], budget: Funds, charge: Charge) -> Plan {
  // Each part has one quantity. At the prices that were entered, and with their delivery, they're
  // within the budget.
  claim result.quantities.size == forecasts.size
  claim result.spent.units == bill(result.quantities, forecasts) + result.delivery.units
  claim result.spent <= budget

  // An order that has any spare pays the charge once, and an empty one costs nothing.
  claim if result.purchases.is_empty() {
    result.spent == 0 and result.delivery == 0
  } else {
    result.delivery == charge
  }

  claim result.quantities.sum() == result.purchases.size

  // Every unit is judged as an addition to what's owned and to what's already on the list.
  claim every step, purchase in result.purchases {
    purchase.part < forecasts.size
      and purchase.held
        == forecasts[purchase.part].part.owned
          + result.purchases[..step].count(earlier => earlier.part == purchase.part)
  }

  claim every part, quantity in result.quantities {
    quantity == result.purchases.count(purchase => purchase.part == part)
  }

  // Each unit is the best of those that fit, at the price that was entered and by these weights.
  claim every step, purchase in result.purchases {
    Choice { list: result.purchases[..step], forecasts, weights, budget, charge }.calls_for(
      purchase
    )
      and purchase.spent.units
        == result.purchases[..step + 1].sum(it => it.price.units) + charge.units
  }

  // The list only ends when nothing that's called for fits.
  claim result.spent.units
    == result.purchases.sum(purchase => purchase.price.units) + result.delivery.units
  claim every part in 0..forecasts.size {
    not Choice { list: result.purchases, forecasts, weights, budget, charge }.allows(part)
  }

  // No money goes on a part unless it's used by a fleet that has some weight, or else it's used by
  // some fleet and is below its minimum.
  claim every purchase in result.purchases {
    bought = forecasts[purchase.part]
    forecast.is_wanted(bought.hours, weights)
      or bought.hours.sum() > 0 and purchase.held < (bought.part.minimum else 0)
  }

  // The list never takes a part above its maximum.
  claim every at, quantity in result.quantities {
    part = forecasts[at].part
    if quantity > 0 and part.maximum is some(maximum) { part.owned + quantity <= maximum }
  }

  candidates = forecasts.map(it => it.candidate(weights))
  purchases = shopping.shop(candidates, budget, charge)

  // The shop allows and weighs each unit just as the buyer's choice does.
  prove every part, candidate in candidates {
    forecast.is_candidate_for(candidate, forecasts[part], weights)
  }

  prove every step, purchase in purchases {
    Choice { list: purchases[..step], forecasts, weights, budget, charge }.calls_for(purchase)
  } by {
    best_is_called_for(
      purchase,
      Choice { list: purchases[..step], forecasts, weights, budget, charge },
      candidates,
    )
  }

  proof allows_the_same(Choice { list: purchases, forecasts, weights, budget, charge }, candidates)

  var quantities = List.filled(forecasts.size, Size(0)), spent: Usd = 0
  for purchase in purchases {
    // So far this is the cost of the spares alone.
    invariant quantities.size == forecasts.size and spent.units == bill(quantities, forecasts)

    spec before = quantities
    quantities[purchase.part] += 1
    spent += purchase.price
    proof sum_differs_at(
      range_list(0, forecasts.size),
      purchase.part,
      part => before[part] * forecasts[part].part.price.units,
      part => quantities[part] * forecasts[part].part.price.units,
    )
  }

  delivery = money.delivery_for(purchases.size, charge)
  Plan { purchases, quantities, delivery, spent: spent + delivery }
}

spec fn Choice.is_among(self, candidates: [Candidate]) -> Bool {
  candidates.size == @forecasts.size and every part, candidate in candidates {
    forecast.is_candidate_for(candidate, @forecasts[part], @weights)
  }
}

proof fn allows_the_same(choice: Choice, candidates: [Candidate]) {
  require choice.is_among(candidates)
  claim every part in 0..candidates.size {
    shopping.next_is_required(choice.list, candidates, part) == choice.is_short(part)
  }

  claim shopping.is_any_short(choice.list, candidates) == not choice.meets_minimums()
  claim every part in 0..candidates.size {
    shopping.could_add(choice.list, candidates, part, choice.budget, choice.charge)
      == choice.allows(part)
  }
}

proof fn best_is_called_for(next: Purchase, choice: Choice, candidates: [Candidate]) {
  require choice.is_among(candidates)
  require shopping.is_best_next(next, choice.list, candidates, choice.budget, choice.charge)
  claim choice.calls_for(next)

  allows_the_same(choice, candidates)
  prove every part in 0..candidates.size {
    shopping.next_gain(choice.list, candidates, part) == choice.saving(part)
      and shopping.outlay_for(candidates[part]) == choice.price(part) * choice.hours(part)
  }
}

// What the same budget would buy if no part had a minimum or a maximum.
pub fn Plan.without_stock_limits(
  forecasts: [Forecast],
  weights: [Weight],
  budget: Funds,
  charge: Charge,
) -> Plan {
  Plan.of(forecasts.map(it => it.with_limits(Limits {})), weights, budget, charge)
}

// The real waiting that the list leaves, in seconds a year.
pub fn Plan.waiting(self, forecasts: [Forecast]) -> Int {
  claim result
    == range_list(0, forecasts.size).sum(at => forecasts[at].waiting_after(@quantities[at]))

  var seconds = 0
  for at, forecast in forecasts { seconds += forecast.waiting_after(@quantities[at]) }
  seconds
}

// The positions of the parts that are on the list, in the order in which they first come.
pub fn Plan.parts_bought(self) -> List<Size> {
  // The list that's shown has one row for each part that's bought, and no others.
  claim every part: Size {
    result.count_of(part) == if @purchases.any(it => it.part == part) { 1 } else { 0 }
  }

  var parts = List<Size>()
  for purchase in @purchases {
    if not parts.has(purchase.part) { parts.push(purchase.part) }
  }

  parts
}

// Where a unit comes on this list, if it's bought. It may be from a list for another budget.
pub fn Plan.position_of(self, unit: Purchase) -> Size? {
  // It's found just when this list takes its part's stock up from the same number.
  claim match result {
    some(at) =>
      at < @purchases.size and (@purchases[at].part, @purchases[at].held) == (unit.part, unit.held)
    none => @purchases.all(it => (it.part, it.held) != (unit.part, unit.held))
  }

  @purchases.find_where(it => it.part == unit.part and it.held == unit.held)
}

pub fn Plan.parts_left_out(self) -> List<Size> {
  List.filled_by(@quantities.size, part => Size(part)).filter(part => @quantities[part] == 0)
}

// One fleet's part of the money, and its waiting in days a year.
pub data Outcome { spent: Usd = 0, days_before: F64 = 0.0, days_after: F64 = 0.0 }

spec fn cost_to_share(forecast: Forecast, quantity: Int) -> Int {
  if forecast.hours.sum() > 0 { quantity * forecast.part.price.units } else { 0 }
}

// A shared part's cost is divided by flying hours, as its waiting is.
pub fn Plan.outcomes(self, forecasts: [Forecast], fleet_count: Size) -> List<Outcome> {
  claim result.size == fleet_count

  // The fleets' money adds up to the cent. A part that no fleet uses is never bought.
  claim if forecasts.all(it => it.hours.size == fleet_count) {
    result.sum(outcome => outcome.spent.units) == range_list(0, forecasts.size)
      .sum(at => cost_to_share(forecasts[at], @quantities.get(at) else 0))
  }

  var outcomes = List.filled(fleet_count, Outcome {})
  for at, forecast in forecasts {
    (owned, bought) = (forecast.part.owned, @quantities[at])
    cost: Usd = forecast.part.price * bought

    // There are no shares if no fleet uses the part.
    shares = money.split(cost, forecast.hours) else continue
    for fleet, edit outcome in outcomes {
      outcome.spent += shares[fleet]
      outcome.days_before += forecast.share_of(fleet) * forecast.days_waiting(owned)
      outcome.days_after += forecast.share_of(fleet) * forecast.days_waiting(owned + bought)
    }
  }

  outcomes
}
