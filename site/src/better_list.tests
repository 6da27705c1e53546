import ./airline { Airline, Fleet, Part }
import ./curve
import ./forecast
import ./money { Budget }
import ./samples { charged, crowded_airline, limited, plan_for }
import ./sketches { LimitsSketch, Sketch, plain_days, plain_lack, with_charge }

fn next_in_line(entered: Airline) -> Purchase? {
  plan_for(entered, funds: Funds(money.ample_funds)).purchases
    .first_where(it => it.spent > entered.budget)
}

fn offer_for(entered: Airline) -> BetterList? {
  BetterList.find(
    forecast.forecast_all(entered.parts, entered.fleets),
    entered.weights.in_order(entered.fleets),
    entered.budget,
    entered.charge(),
    plan_for(entered),
    try next_in_line(entered),
  )
}

test "a generator that's crowded out is offered, and keeps its maximum" {
  offer =
    offer_for(limited(crowded_airline(), "Generator", maximum: 3)) else panic("there's no offer")
  expect (offer.part, offer.limits) == (0, Limits { minimum: 1, maximum: 3 })
    and offer.plan.quantities == [1, 0]
}

test "nothing is offered that would leave a minimum unmet" {
  expect offer_for(crowded_airline(95_999.99)) is none
  expect offer_for(limited(crowded_airline(), "Valve", minimum: 10)) is none
}

test "a list is only offered if the budget covers its delivery too" {
  expect offer_for(charged(crowded_airline(96_499.99), 500)) is none
  expect offer_for(charged(crowded_airline(96_500), 500))?.plan.spent == 96_500
}

test "nothing is offered that would take the minimums over 10,000" {
  var entered = crowded_airline()
  entered.put_part(Part {
    ..samples.valve(),
    id: airline.unsaved,
    name: "Bolt",
    owned: 10_000,
    minimum: 9999,
  })

  expect offer_for(entered) is not none
  expect offer_for(limited(entered, "Bolt", minimum: 10_000)) is none
}

// A part with a fleet of its own. At a rate of 10, every spare prevents a whole year of waiting.
fn add_part(edit entered: Airline, name: airline.Name, price: money.Price, weight: Weight) {
  entered.save_fleet(Fleet {
    name,
    aircraft: airline.Aircraft(7 + entered.fleets.size),
    hours: 3001,
  })

  fleet = Int(entered.last_id)
  entered.weights.by_fleet[fleet] = weight
  entered.put_part(Part {
    name,
    price,
    failure_rate: 10,
    repair_days: 100,
    fleets: [fleet],
    maximum: 1,
  })
}

// The list is the seal. The other is the pump and the bolt, which prevent 7 weighted years.
test "a list that leaves fewer real days has to leave less weighted waiting too, and a tie won't do" {
  seal_weight: Weight = each(6, 7, 8)
  var entered = Airline { budget: 100 }
  add_part(edit entered, "Seal", 61, seal_weight)
  add_part(edit entered, "Pump", 60, 5)
  add_part(edit entered, "Bolt", 40, 2)
  expect (offer_for(entered) is not none) == (seal_weight == 6)
}

test "a list that leaves less weighted waiting has to leave fewer real days too" {
  var entered = Airline { budget: 100 }
  add_part(edit entered, "Seal", 1, 1)
  add_part(edit entered, "Pump", 100, 10)
  expect next_in_line(entered)?.part == some(1) and offer_for(entered) is none
}

// The valves prevent 13.0 days. At these rates a generator prevents 13.8 and 14.1.
test "the other list has to save a whole day" {
  var entered = crowded_airline()
  entered.parts[0].failure_rate = 0.0057
  expect offer_for(entered) is none
  entered.parts[0].failure_rate = 0.0058
  expect offer_for(entered) is not none
}

// The real days and the weighted days that a list leaves.
fn plain_totals(entered: Airline, plan: Plan) -> (F64, F64) {
  days = plain_days(entered, plan.quantities)
  weighted =
    List.filled_by(days.size, at => days[at] * F64(entered.weights.of(entered.fleets[at].id)))
  (curve.total(days), curve.total(weighted))
}

test "a list is offered just when a plain model finds it better, and it's what taking it gives" (
  sketch: Sketch,
  limits: LimitsSketch,
  cents: u16,
) {
  for drawn in [sketch.drawn(), sketch.drawn_with(limits), with_charge(sketch.drawn(), cents)] {
    for dollars in [250, 550, 900, 1650, 3100, 6400] {
      expect_as_modeled(Airline { ..drawn, budget: Budget(money.Usd.units(dollars * 100)) })
    }
  }
}

fn expect_as_modeled(entered: Airline) {
  next = next_in_line(entered) else return
  var raised = copy entered
  raised.parts[next.part].minimum =
    Stock(max(entered.parts[next.part].minimum else 0, next.held + 1))
  other = plan_for(raised)
  is_met = List
      .filled_by(
        raised.parts.size,
        at => plain_lack(raised.parts[at], raised.parts[at].owned + other.quantities[at]),
      )
      .sum()
    == 0
  (days, weighted) = plain_totals(entered, plan_for(entered))
  (other_days, other_weighted) = plain_totals(entered, other)
  slack = sketches.rounding_days

  if offer_for(entered) is some(offer) {
    expect is_met and other_days <= days - 1.0 + slack and other_weighted < weighted + slack
    var taken = copy entered
    taken.set_limits(entered.parts[offer.part], offer.limits)
    taken.check()
    expect taken == raised and offer.plan == other
  } else {
    expect not is_met or other_days > days - 1.0 - slack or other_weighted > weighted - slack
  }
}
