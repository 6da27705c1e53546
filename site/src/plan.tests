import ./airline { Airline, Part }
import ./money { Budget }
import ./samples { jets, props, small_airline, valve }

// The expected figures were worked out separately, straight from the Poisson formula.

fn plan_for(airline: Airline, weights: [Weight] = [1, 1]) -> Plan {
  Plan.of(forecast.forecast_all(airline.parts, airline.fleets), weights, airline.budget)
}

fn outcomes_for(airline: Airline, weights: [Weight] = [1, 1]) -> List<Outcome> {
  forecasts = forecast.forecast_all(airline.parts, airline.fleets)
  plan_for(airline, weights).outcomes(forecasts, airline.fleets.size)
}

test "with equal weights, the money goes on valves and propellers" {
  plan = plan_for(small_airline())
  expect plan.purchases.map(purchase => Int(purchase.part)) == [1, 1, 1, 1, 2, 1, 2, 1, 1, 1]
  expect plan.quantities == [0, 8, 2] and plan.spent == 10_000
}

test "weighting the jets buys their generator" {
  expect plan_for(small_airline(), [5, 1]).quantities == [1, 6, 1]
}

test "a fleet that has no weight gets only the parts that it shares" {
  expect plan_for(small_airline(), [1, 0]).quantities == [1, 12, 0]
  expect plan_for(small_airline(), [0, 0]).quantities == [0, 0, 0]
}

test "a huge budget is left unspent once no spare would help" {
  plan = plan_for(Airline { ..small_airline(), budget: 10_000_000_000 })
  expect plan.quantities == [8, 14, 11] and plan.spent == 72_000
}

test "owning the first units of a list leaves the rest of that list" {
  var airline = Airline { ..small_airline(), budget: 5000 }
  airline.parts[1].owned += 4
  airline.parts[2].owned += 1
  expect plan_for(airline).purchases.map(purchase => Int(purchase.part)) == [1, 2, 1, 1, 1]
}

test "one shared stock takes fewer spares than a stock for each fleet" {
  bare = Part { ..valve(), owned: 0 }
  shared = Airline { ..small_airline(), parts: [bare], budget: 1_000_000 }
  apart = Airline {
    ..shared,
    parts: [Part { ..bare, fleets: [jets] }, Part { ..bare, fleets: [props] }],
  }

  expect plan_for(shared).quantities == [16]
  expect plan_for(apart).quantities.sum() > 16
}

test "each fleet gets its share of the money and of the waiting" {
  [jet, prop] = outcomes_for(small_airline())[..] else panic("there are two fleets")
  expect (jet.spent, prop.spent) == (3000, 7000)
  expect jet.days_before.is_near(942.656, 0.001) and jet.days_after.is_near(366.204, 0.001)
  expect prop.days_before.is_near(922.528, 0.001) and prop.days_after.is_near(197.966, 0.001)
}

test "a part that no fleet uses is never bought" {
  airline = Airline { ..small_airline(), parts: [Part { ..valve(), fleets: [] }] }
  expect plan_for(airline).quantities == [0]
  expect outcomes_for(airline) == [Outcome {}, Outcome {}]
}

test "the fleets' money adds up to the cent, and no fleet is left worse off" (
  price: money.Price,
  budget: Budget,
  weights: [Weight; 2],
) {
  var airline = Airline { ..small_airline(), budget }
  airline.parts[1].price = price
  outcomes = outcomes_for(airline, weights)
  expect outcomes.sum(outcome => outcome.spent) == plan_for(airline, weights).spent
  expect outcomes.all(outcome => outcome.days_after <= outcome.days_before)
}

type Few = Int where 0 <= it <= 5

data Sketch { hundreds: Few, tenths: Few, owned: Few, has_jets: Bool, has_props: Bool }

fn sketched(sketch: Sketch) -> Part {
  Part {
    name: "Part",
    price: money.Price(Usd.units((sketch.hundreds + 1) * 10_000)),
    failure_rate: airline.FailureRate(airline.FourPlaces.units(sketch.tenths * 1000)),
    repair_days: 100,
    owned: sketch.owned,
    fleets: [jets, props].filter(id => if id == jets { sketch.has_jets } else { sketch.has_props }),
  }
}

// The weighted days that one more spare prevents, in floats and with none of the page's code.
fn plain_saving(sketch: Sketch, stock: Int, weights: [Weight]) -> F64 {
  jet_hours = if sketch.has_jets { 30_000.0 } else { 0.0 }
  prop_hours = if sketch.has_props { 10_000.0 } else { 0.0 }
  mean = F64(sketch.tenths) / 10_000.0 * (jet_hours + prop_hours) * 100.0 / 365.0
  if mean == 0.0 { return 0.0 }

  var chance = (-mean).exp(), chance_short = 1.0
  for in_repair in 0..=stock {
    chance_short -= chance
    chance *= mean / F64(in_repair + 1)
  }

  weight = (F64(weights[0]) * jet_hours + F64(weights[1]) * prop_hours) / (jet_hours + prop_hours)
  365.0 * chance_short * weight
}

test "each unit is the best buy by a plain model" (
  sketches: [Sketch; 4],
  weights: [Weight; 2],
  dollars: u16,
) {
  // The page rounds each of a few dozen terms to a second, and a weight multiplies that by ten.
  rounding_days = 0.002
  parts = sketches.map(sketched)
  budget = Budget(Usd.units(Int(dollars) * 100))
  var stocks = sketches.map(sketch => Int(sketch.owned)), left: Usd = budget
  for purchase in plan_for(Airline { ..small_airline(), parts, budget }, weights).purchases {
    saving = plain_saving(sketches[purchase.part], stocks[purchase.part], weights)
    expect forecast.in_days(purchase.saving).is_near(saving, rounding_days)
    for rival, part in parts {
      if part.price > left { continue }
      rival_saving = plain_saving(sketches[rival], stocks[rival], weights) - rounding_days
      expect rival_saving / F64(part.price) <= (saving + rounding_days) / F64(purchase.price)
    }

    stocks[purchase.part] += 1
    left -= purchase.price
  }
}
