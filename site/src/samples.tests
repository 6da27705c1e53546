// A small airline for the tests, whose figures are easy to work out by hand.
import ./airline { Airline, Fleet, Part, Stock, Weight }
import ./curve { Curve }
import ./forecast { Forecast }
import ./money { Budget, Charge, Funds }
import ./plan { Plan }

pub const jets = 1
pub const props = 2

// The columns that a sheet of parts has to have. They're spelled out apart from the page's own, so
// that changing one there fails a test.
pub const usual_headings = [
  "part",
  "price",
  "failures per 1000 hours",
  "days to repair",
  "owned",
  "fleets",
]

pub const header = usual_headings.join(",") + "\n"

// On average there's one generator in repair, and there are four valves and two propellers. Jets
// fly three quarters of the valves' hours.
pub fn small_airline() -> Airline {
  Airline {
    fleets: [
      Fleet { id: jets, name: "Jets", aircraft: 10, hours: 3000 },
      Fleet { id: props, name: "Props", aircraft: 5, hours: 2000 },
    ],
    parts: [generator(), valve(), propeller()],
    budget: 10_000,
    last_id: 5,
  }
}

pub fn generator() -> Part {
  Part {
    id: 3,
    name: "Generator",
    price: 4000,
    failure_rate: 0.1667,
    repair_days: 73,
    fleets: [jets],
  }
}

pub fn valve() -> Part {
  Part {
    id: 4,
    name: "Valve",
    price: 500,
    failure_rate: 0.5,
    repair_days: 73,
    owned: 2,
    fleets: [jets, props],
  }
}

pub fn propeller() -> Part {
  Part { id: 5, name: "Propeller", price: 3000, failure_rate: 1, repair_days: 73, fleets: [props] }
}

// One fleet, one part and no weightings.
pub fn jets_and_seal() -> Airline {
  seal = Part { id: 2, name: "Seal", price: 1200, failure_rate: 0.25, repair_days: 73 }
  Airline {
    fleets: small_airline().fleets[..1],
    parts: [Part { ..seal, fleets: [jets] }],
    last_id: 2,
  }
}

// Cheap valves crowd out a generator that would do far more good.
pub fn crowded_airline(budget: Budget = 96_000) -> Airline {
  Airline {
    fleets: [Fleet { id: jets, name: "Jets", aircraft: 15, hours: 3000 }],
    parts: [
      Part {
        id: 2,
        name: "Generator",
        price: 96_000,
        failure_rate: 0.13,
        repair_days: 55,
        fleets: [jets],
      },
      Part {
        id: 3,
        name: "Valve",
        price: 2400,
        failure_rate: 0.95,
        repair_days: 40,
        owned: 9,
        fleets: [jets],
      },
    ],
    budget,
    last_id: 3,
  }
}

pub fn limited(
  take airline: Airline,
  name: Str,
  minimum: Stock? = none,
  maximum: Stock? = none,
) -> Airline {
  at = airline.parts.find_where(part => part.name == name) else panic("there's no such part")
  airline.parts[at] = Part { ..airline.parts[at], minimum, maximum }
  airline
}

pub fn charged(take airline: Airline, charge: Charge) -> Airline {
  airline.set_charge(charge)
  airline
}

pub const cargo = 6

// Only valves, of which there are five in repair. The fleets fly 60%, 20% and 20% of their hours.
pub fn three_fleets() -> Airline {
  Airline {
    fleets: small_airline().fleets + [Fleet { id: cargo, name: "Cargo", aircraft: 4, hours: 2500 }],
    parts: [Part { ..valve(), owned: 0, fleets: [jets, props, cargo] }],
    budget: 500,
    last_id: cargo,
  }
}

// The airline's list, with its own weights and budget unless it's given others.
pub fn plan_for(airline: Airline, weights: List<Weight>? = none, funds: Funds? = none) -> Plan {
  Plan.of(
    forecast.forecast_all(airline.parts, airline.fleets),
    weights else airline.weights.in_order(airline.fleets),
    funds else airline.budget,
    airline.charge(),
  )
}

pub fn small_forecasts() -> List<Forecast> {
  forecast.forecast_all(small_airline().parts, small_airline().fleets)
}

pub fn small_curve(budget: Budget, weights: [Weight] = [1, 1], charge: Charge = 0) -> Curve {
  Curve.of(Plan.of(small_forecasts(), weights, budget, charge).purchases, small_forecasts(), 2)
}

// The small airline with a saved weighting for each pair, named as in "5 to 1".
pub fn with_weightings(pairs: [[Weight; 2]]) -> Airline {
  var airline = small_airline()
  for pair in pairs {
    airline.weights.by_fleet[jets] = pair[0]
    airline.weights.by_fleet[props] = pair[1]
    airline.save_weighting("{pair[0]} to {pair[1]}")
  }

  airline
}
