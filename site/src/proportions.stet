// The proof that only the weights' proportions matter. None of this runs.
import ./airline { Weight }
import ./forecast { Forecast, counted_sum, weighted_sum }
import ./money { Charge, Funds }
import ./plan { Choice, Plan }

// Whether `scaled` has each of the weights multiplied by `over / under`.
spec fn is_scaled(weights: [Weight], scaled: [Weight], over: Int, under: Int) -> Bool {
  over > 0
    and under > 0
    and scaled.size == weights.size
    and every fleet, weight in weights { scaled[fleet] * under == weight * over }
}

// Multiplying every weight by the same number never changes the list or its order.
pub proof fn only_the_weights_proportions_matter(
  forecasts: [Forecast],
  weights: [Weight],
  scaled: [Weight],
  over: Int,
  under: Int,
  budget: Funds,
  charge: Charge,
) {
  require is_scaled(weights, scaled, over, under)
  claim if Plan.of(forecasts, weights, budget, charge) returns one
      and Plan.of(forecasts, scaled, budget, charge) returns other {
    one.purchases.map(it => it.part) == other.purchases.map(it => it.part)
  }

  if Plan.of(forecasts, weights, budget, charge) returns one
      and Plan.of(forecasts, scaled, budget, charge) returns other {
    first = Choice { list: one.purchases, forecasts, weights, budget, charge }
    second = Choice { list: other.purchases, forecasts, weights: scaled, budget, charge }
    lists_agree(first, second, over, under)
  }
}

spec fn is_rescaled(a: Choice, b: Choice, over: Int, under: Int) -> Bool {
  identical(a.forecasts, b.forecasts)
    and a.budget == b.budget
    and a.charge == b.charge
    and is_scaled(a.weights, b.weights, over, under)
}

// Whether each unit was the best buy, and there's none left to add.
spec fn is_finished(choice: Choice) -> Bool {
  (every step, purchase in choice.list {
    purchase.part < choice.forecasts.size
      and purchase.price.units == choice.price(purchase.part)
      and choice.up_to(step).allows(purchase.part)
      and choice.up_to(step).is_best(purchase.part)
  }) and every part in 0..choice.forecasts.size { not choice.allows(part) }
}

// Whether two lists have spent the same money, and have the same stocks.
spec fn are_level(a: Choice, b: Choice) -> Bool {
  a.list.sum(it => it.price.units) == b.list.sum(it => it.price.units)
    and every part in 0..a.forecasts.size { a.stock(part) == b.stock(part) }
}

// Neither list can end first, since the other's next unit would be allowed in it too.
proof fn lists_agree(a: Choice, b: Choice, over: Int, under: Int) {
  require is_rescaled(a, b, over, under), is_finished(a), is_finished(b)
  claim a.list.map(it => it.part) == b.list.map(it => it.part)

  shared = min(a.list.size, b.list.size)
  starts_agree(a, b, over, under, shared)
  if a.list.size != b.list.size {
    extra = if a.list.size > shared { a.list[shared].part } else { b.list[shared].part }
    same_verdict(a.up_to(shared), b.up_to(shared), over, under, extra, extra)
  }
}

// At each step, both lists' units are the best of the same choices, so they're the same unit.
proof fn starts_agree(a: Choice, b: Choice, over: Int, under: Int, steps: Int) {
  require is_rescaled(a, b, over, under), is_finished(a), is_finished(b)
  require 0 <= steps <= min(a.list.size, b.list.size)
  claim are_level(a.up_to(steps), b.up_to(steps))
  claim every step in 0..steps { a.list[step].part == b.list[step].part }

  if steps > 0 {
    last = steps - 1
    starts_agree(a, b, over, under, last)
    same_verdict(a.up_to(last), b.up_to(last), over, under, a.list[last].part, b.list[last].part)
    prove a.list[last].part == b.list[last].part
  }
}

proof fn same_verdict(a: Choice, b: Choice, over: Int, under: Int, part: Int, rival: Int) {
  require is_rescaled(a, b, over, under), are_level(a, b)
  require 0 <= part < a.forecasts.size, 0 <= rival < a.forecasts.size
  claim a.allows(part) == b.allows(part) and a.allows(rival) == b.allows(rival)
  claim (a.lead(part, rival) > 0) == (b.lead(part, rival) > 0)
  claim (a.lead(part, rival) == 0) == (b.lead(part, rival) == 0)

  scale_saving(a.forecasts[part], a.weights, b.weights, over, under, a.stock(part))
  scale_saving(a.forecasts[rival], a.weights, b.weights, over, under, a.stock(rival))
  scale_lead(
    a.saving(part),
    a.saving(rival),
    b.saving(part),
    b.saving(rival),
    a.price(part) * a.hours(part),
    a.price(rival) * a.hours(rival),
    over,
    under,
  )
}

proof fn scale_lead(
  gain: Int,
  rival_gain: Int,
  scaled: Int,
  rival_scaled: Int,
  outlay: Int,
  rival_outlay: Int,
  over: Int,
  under: Int,
) {
  require over > 0,
    under > 0,
    scaled * under == gain * over,
    rival_scaled * under == rival_gain * over

  spec lead = gain * rival_outlay - rival_gain * outlay
  spec scaled_lead = scaled * rival_outlay - rival_scaled * outlay
  claim (lead > 0) == (scaled_lead > 0) and (lead == 0) == (scaled_lead == 0)

  // The lead is scaled as the weights are, so it keeps its sign.
  prove scaled_lead * under == lead * over
}

proof fn scale_saving(
  part: Forecast,
  weights: [Weight],
  scaled: [Weight],
  over: Int,
  under: Int,
  stock: Int,
) {
  require is_scaled(weights, scaled, over, under)
  claim forecast.prevents_a_minute(part, scaled, stock)
    == forecast.prevents_a_minute(part, weights, stock)
  claim forecast.weighted_saving(part, scaled, stock) * under
    == forecast.weighted_saving(part, weights, stock) * over

  scale_sums(part.hours, weights, scaled, over, under)
}

proof fn scale_sums(hours: [Int], weights: [Weight], scaled: [Weight], over: Int, under: Int) {
  require is_scaled(weights, scaled, over, under)
  claim counted_sum(hours, scaled) == counted_sum(hours, weights)
  claim weighted_sum(hours, scaled) * under == weighted_sum(hours, weights) * over

  if hours.size > 0 {
    last = hours.size - 1
    scale_sums(hours[..last], weights, scaled, over, under)
    (weight, scaled_weight) = (weights.get(last) else 0, scaled.get(last) else 0)
    prove hours[last] * scaled_weight * under == hours[last] * weight * over
    prove weighted_sum(hours, weights)
      == weighted_sum(hours[..last], weights) + hours[last] * weight
    prove weighted_sum(hours, scaled)
      == weighted_sum(hours[..last], scaled) + hours[last] * scaled_weight
  }
}
