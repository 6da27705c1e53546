import ./airline { Airline, Fleet, Part }
import ./example { example_airline }
import ./money { Budget }
import ./samples { charged, crowded_airline, jets, limited, plan_for, props, small_airline, valve }
import ./sketches {
  LimitsSketch, Sketch, are_near, plain_counted, plain_days, plain_lack, plain_saving,
  rounding_days, with_charge,
}
import ./curve

// The expected figures were worked out separately, straight from the Poisson formula.

fn outcomes_for(airline: Airline, weights: [Weight] = [1, 1]) -> List<Outcome> {
  forecasts = forecast.forecast_all(airline.parts, airline.fleets)
  plan_for(airline, weights).outcomes(forecasts, airline.fleets.size)
}

test "with equal weights, the money goes on valves and propellers" {
  plan = plan_for(small_airline())
  expect plan.purchases.map(purchase => Int(purchase.part)) == [1, 1, 1, 1, 2, 1, 2, 1, 1, 1]
  expect plan.quantities == [0, 8, 2] and plan.spent == 10_000
}

test "weighting the jets buys their generator" {
  expect plan_for(small_airline(), [5, 1]).quantities == [1, 6, 1]
}

test "a fleet that has no weight gets only the parts that it shares" {
  expect plan_for(small_airline(), [1, 0]).quantities == [1, 12, 0]
  expect plan_for(small_airline(), [0, 0]).quantities == [0, 0, 0]
}

test "a huge budget is left unspent once no spare would help" {
  plan = plan_for(Airline { ..small_airline(), budget: 10_000_000_000 })
  expect plan.quantities == [8, 14, 11] and plan.spent == 72_000
}

test "owning the first units of a list leaves the rest of that list" {
  var airline = Airline { ..small_airline(), budget: 5000 }
  airline.parts[1].owned += 4
  airline.parts[2].owned += 1
  expect plan_for(airline).purchases.map(purchase => Int(purchase.part)) == [1, 2, 1, 1, 1]
}

test "one shared stock takes fewer spares than a stock for each fleet" {
  bare = Part { ..valve(), owned: 0 }
  shared = Airline { ..small_airline(), parts: [bare], budget: 1_000_000 }
  apart = Airline {
    ..shared,
    parts: [Part { ..bare, fleets: [jets] }, Part { ..bare, fleets: [props] }],
  }

  expect plan_for(shared).quantities == [16]
  expect plan_for(apart).quantities.sum() > 16
}

test "each fleet gets its share of the money and of the waiting" {
  [jet, prop] = outcomes_for(small_airline())[..] else panic("there are two fleets")
  expect (jet.spent, prop.spent) == (3000, 7000)
  expect jet.days_before.is_near(942.656, 0.001) and jet.days_after.is_near(366.204, 0.001)
  expect prop.days_before.is_near(922.528, 0.001) and prop.days_after.is_near(197.966, 0.001)
}

test "a part that no fleet uses is never bought" {
  airline = Airline { ..small_airline(), parts: [Part { ..valve(), fleets: [] }] }
  expect plan_for(airline).quantities == [0]
  expect outcomes_for(airline) == [Outcome {}, Outcome {}]
}

test "the fleets' money adds up to the cent, and no fleet is left worse off" (
  price: money.Price,
  budget: Budget,
  weights: [Weight; 2],
) {
  var airline = Airline { ..small_airline(), budget }
  airline.parts[1].price = price
  outcomes = outcomes_for(airline, weights)
  expect outcomes.sum(outcome => outcome.spent) == plan_for(airline, weights).spent
  expect outcomes.all(outcome => outcome.days_after <= outcome.days_before)
}

test "every one of the most fleets that there can be has a weight of its own" {
  var many = Airline { budget: 500 }
  for n in 1..=airline.max_fleets {
    many.save_fleet(Fleet { name: "Fleet {n}", aircraft: 10, hours: 3000 })
  }

  for id in many.fleets.map(fleet => fleet.id) {
    many.put_part(Part { ..valve(), id: airline.unsaved, name: "Valve {id}", fleets: [id] })
  }

  // The budget covers one valve, which goes to the fleet that's favored.
  for favored in 0..airline.max_fleets {
    weights = List.filled_by(airline.max_fleets, at => Weight(if at == favored { 2 } else { 1 }))
    expect plan_for(many, weights).purchases.map(purchase => Int(purchase.part)) == [favored]
  }
}

test "each unit is the best buy by a plain model, and none that would help is left" (
  sketch: Sketch,
) {
  expect_as_modeled(sketch.drawn())
}

test "with stock limits, each unit is the best buy by a plain model" (
  sketch: Sketch,
  limits: LimitsSketch,
) {
  expect_as_modeled(sketch.drawn_with(limits))
}

test "with a delivery charge, each unit is the best buy by a plain model" (
  sketch: Sketch,
  limits: LimitsSketch,
  cents: u16,
) {
  expect_as_modeled(with_charge(each(sketch.drawn(), sketch.drawn_with(limits)), cents))
}

fn is_any_lacking(parts: [Part], stocks: [Int]) -> Bool {
  List.filled_by(parts.size, at => plain_lack(parts[at], stocks[at])).sum() > 0
}

// Whether one more of a part could be bought, if a spare has to prevent `least_days`.
fn is_open(drawn: Airline, stocks: [Int], at: Int, left: Usd, least_days: F64) -> Bool {
  part = drawn.parts[at]
  if part.price > left or part.maximum is some(most) and stocks[at] + 1 > most { return false }
  if is_any_lacking(drawn.parts, stocks) { return plain_lack(part, stocks[at]) > 0 }
  plain_counted(part, drawn.fleets, drawn.weights, stocks[at]) >= least_days
}

fn expect_as_modeled(drawn: Airline) {
  Airline { parts, fleets, weights, .. } = drawn
  var stocks = parts.map(part => Int(part.owned)), left: Usd = drawn.budget - drawn.charge()
  (a_minute, slack) = (1.0 / 1440.0, 5.0 / 86_400.0)  // The page rounds to seconds.
  for purchase in plan_for(drawn, weights.in_order(fleets)).purchases {
    expect is_open(drawn, stocks, purchase.part, left, a_minute - slack)
    expect purchase.is_required == (plain_lack(parts[purchase.part], stocks[purchase.part]) > 0)
    saving = plain_saving(parts[purchase.part], fleets, weights, stocks[purchase.part])
    expect forecast.in_days(purchase.saving).is_near(saving, rounding_days)
    for rival, part in parts {
      if not is_open(drawn, stocks, rival, left, a_minute + slack) { continue }
      rival_saving = plain_saving(part, fleets, weights, stocks[rival]) - rounding_days
      expect rival_saving / F64(part.price) <= (saving + rounding_days) / F64(purchase.price)
    }

    stocks[purchase.part] += 1
    left -= purchase.price
  }

  for at in 0..parts.size {
    expect not is_open(drawn, stocks, at, left, a_minute + slack)
  }
}

test "each fleet's waiting and money are as a plain model has them" (sketch: Sketch) {
  drawn = sketch.drawn()
  weights = drawn.weights.in_order(drawn.fleets)
  (plan, outcomes) = (plan_for(drawn, weights), outcomes_for(drawn, weights))
  expect are_near(outcomes.map(it => it.days_before), plain_days(drawn, [0, 0, 0, 0]))
  expect are_near(outcomes.map(it => it.days_after), plain_days(drawn, plan.quantities))
  expect outcomes.sum(outcome => outcome.spent) == plan.spent

  for position, fleet in drawn.fleets {
    var dollars = 0.0
    for at, part in drawn.parts {
      if not part.fleets.has(fleet.id) { continue }
      users = drawn.fleets.filter(it => part.fleets.has(it.id))
      share = F64(fleet.aircraft * fleet.hours) / F64(users.sum(it => it.aircraft * it.hours))
      dollars += share * F64(part.price) * F64(plan.quantities[at])
    }

    // Its share of each part is rounded to a dollar.
    expect F64(outcomes[position].spent).is_near(dollars, F64(drawn.parts.size))
  }
}

test "raising every weight alike buys no more" {
  rich = Airline { ..example_airline, budget: 10_000_000 }
  for weights in [[1, 1, 1, 1], [10, 10, 10, 10], [6, 2, 1, 2]] {
    plan = plan_for(rich, weights.map(it => Weight(it)))
    expect (plan.purchases.size, plan.spent) == (183, 6_524_200)
  }

  plan = plan_for(rich, [0, 0, each(1, 10), 0])
  expect (plan.purchases.size, plan.spent) == (83, 1_686_750)
}

// The two valves have the same flying, but a little more of the second's is for the heavier fleet.
test "a lead of under a second decides the order, whatever the weights are multiplied by" {
  var close = Airline { budget: 100_000 }
  for hours in [3000, 3000, 2999, 3001] {
    close.save_fleet(Fleet {
      name: "Fleet {close.last_id}",
      aircraft: 5,
      hours: airline.YearlyHours(hours),
    })
  }

  close.put_part(Part { ..valve(), id: airline.unsaved, fleets: [1, 2] })
  close.put_part(Part { ..valve(), id: airline.unsaved, name: "Other valve", fleets: [3, 4] })
  factor = each(1..=5)
  order =
    plan_for(close, [1, 2, 1, 2].map(it => Weight(it * factor))).purchases.map(it => Int(it.part))
  expect order == List.filled_by(24, at => 1 - at % 2)
}

type Third = Int where 0 <= it <= 3

test "multiplying every weight by the same number changes neither the list nor its order" (
  sketch: Sketch,
  weights: [Third; 5],
  limits: LimitsSketch,
) {
  drawn = each(sketch.drawn(), sketch.drawn_with(limits))
  lists = [1, 2, 3].map(factor => {
    plan_for(drawn, weights.map(it => Weight(it * factor))).purchases.map(it => it.part)
  })

  expect lists[1] == lists[0] and lists[2] == lists[0]
}

// Each unit's initial, which is a capital if it's required.
fn initials(airline: Airline, weight: Weight = 1) -> Text {
  units = plan_for(airline, [weight]).purchases.map(unit => {
    initial = airline.parts[unit.part].name.first_bytes(1)
    if unit.is_required { Text(initial) } else { initial.lower_ascii() }
  })

  units.join("")
}

fn with_minimums(generators: airline.Stock, valves: airline.Stock, budget: Budget) -> Airline {
  limited(
    limited(crowded_airline(budget), "Generator", minimum: generators),
    "Valve",
    minimum: valves,
  )
}

test "required units come first, with the best value that fits going next" {
  expect initials(with_minimums(1, 12, 103_200)) == "VGVV"
  expect initials(with_minimums(1, 12, 100_800)) == "VGV"
  expect initials(with_minimums(1, 0, 100_800)) == "Gvv"
}

test "nothing else is bought while a minimum is unmet" {
  expect initials(with_minimums(1, 11, 50_000)) == "VV"
}

test "a unit is required at a weight of 0, and a tie goes to the part that was entered first" {
  expect initials(with_minimums(1, 11, 200_000), weight: 0) == "GVV"
}

test "a maximum sends the money to other parts, even if more than that is owned" {
  expect initials(limited(crowded_airline(), "Valve", maximum: 12)) == "vvv"
  expect initials(limited(crowded_airline(), "Valve", maximum: 5)) == "g"
}

test "a unit is required even if it prevents nothing" {
  airline = limited(limited(crowded_airline(), "Valve", minimum: 30), "Generator", maximum: 0)
  expect initials(airline) == "V".repeat(21) and plan_for(airline, [1]).spent == 50_400
}

test "the minimum of a part that no fleet uses is ignored, and holds nothing else up" {
  var airline = with_minimums(1, 0, 200_000)
  airline.parts[0].fleets.clear()
  expect initials(airline) == "v".repeat(9)
}

test "the plan without limits is that of an airline that never had any" (
  sketch: Sketch,
  limits: LimitsSketch,
) {
  drawn = sketch.drawn_with(limits)
  (forecasts, weights) =
    (forecast.forecast_all(drawn.parts, drawn.fleets), drawn.weights.in_order(drawn.fleets))
  plan = Plan.without_stock_limits(forecasts, weights, drawn.budget, 0)
  expect plan == plan_for(Airline { ..sketch.drawn(), budget: drawn.budget }, weights)
  expect forecast.in_days(plan.waiting(forecasts))
    .is_near(curve.total(plain_days(drawn, plan.quantities)), rounding_days)
}

test "the budget has to cover the delivery charge too" {
  for (budget, valves, spent) in [
    (22_100, 9, 22_100), (22_099, 8, 19_700), (2899, 0, 0), (0, 0, 0),
  ] {
    plan = plan_for(charged(crowded_airline(Budget(Usd.units(budget * 100))), 500), [1])
    expect (plan.purchases.size, plan.spent.units) == (valves, spent * 100)
  }
}

test "an order pays the charge once if it has any spare, and no fleet has a share of it" (
  sketch: Sketch,
  limits: LimitsSketch,
  cents: u16,
) {
  drawn = with_charge(sketch.drawn_with(limits), cents)
  weights = drawn.weights.in_order(drawn.fleets)
  plan = plan_for(drawn, weights)
  spares = plan.purchases.sum(purchase => drawn.parts[purchase.part].price)
  expect plan.spent == if spares == 0 { 0 } else { spares + drawn.charge() }
  expect plan.spent <= drawn.budget
  expect outcomes_for(drawn, weights).sum(outcome => outcome.spent) == spares
}
