// Airlines for the tests to generate, and a plain model of their waiting.
import ./airline { Airline, Fleet, Part, Weight, Weighting, Weights }
import ./money { Usd }
import ./samples

const fleet_count = 5

type Few = Int where 0 <= it <= 5

// Each weighting has a weight for each fleet, and the first is the one in use.
pub data Sketch {
  fleets: [FleetSketch; fleet_count],
  parts: [PartSketch; 4],
  weightings: [[Weight; fleet_count]; 3],
  dollars: u16,
}

data FleetSketch { aircraft: Few, hours: Few }
data PartSketch { price: Few, rate: Few, repair: Few, owned: Few, is_used_by: [Bool; fleet_count] }

// The ids run backward, so that mistaking one for a position gives a different answer.
fn fleet_id(at: Int) -> Int { fleet_count - at }

pub fn Sketch.drawn(self) -> Airline {
  var drawn = Airline { budget: money.Budget(Usd.units(Int(@dollars) * 100)), last_id: fleet_count }

  for at, fleet in @fleets {
    drawn.fleets.push(Fleet {
      id: fleet_id(at),
      name: "Fleet {at}",
      aircraft: fleet.aircraft + 1,
      hours: 100 + 10 * at + 200 * fleet.hours,
    })
  }

  for at, part in @parts {
    drawn.put_part(Part {
      name: "Part {at}",
      price: money.Price(Usd.units((part.price + 1) * 10_000)),
      failure_rate: airline.FailureRate(airline.FourPlaces.units(part.rate * 1000)),
      repair_days: 100 + 10 * part.repair,
      owned: part.owned,
      fleets: drawn.fleets.map(it => it.id).filter(id => part.is_used_by[fleet_count - id]),
    })
  }

  for number, weights in reverse @weightings {
    for at, weight in weights { drawn.weights.by_fleet[fleet_id(at)] = weight }
    drawn.save_weighting("Weighting {number}")
  }

  drawn
}

// A minimum and a maximum for each of a sketch's parts.
pub data LimitsSketch { parts: [(Dozen?, Dozen?); 4] }

type Dozen = Int where 0 <= it <= 12

// Where a part has both, the lower is its minimum.
pub fn Sketch.drawn_with(self, limits: LimitsSketch) -> Airline {
  var drawn = @drawn()
  for at, edit part in drawn.parts {
    (part.minimum, part.maximum) = match limits.parts[at] {
      (some(one), some(other)) => (min(one, other), max(one, other))
      (minimum, maximum) => (minimum, maximum)
    }
  }

  // Four parts' minimums cost up to $28,800, and the budget should often fall short of them.
  drawn.budget = money.Budget(Usd.units(Int(@dollars) % 12_000 * 100))
  drawn
}

// A sketch's parts cost up to $600, so a charge of up to $655.35 often crowds one out.
pub fn with_charge(drawn: Airline, cents: u16) -> Airline {
  samples.charged(drawn, money.Charge(Usd.units(cents)))
}

// The model is in floats, and calls none of the page's code.

fn plain_hours(part: Part, fleet: Fleet) -> F64 {
  if part.fleets.has(fleet.id) { F64(fleet.aircraft) * F64(fleet.hours) } else { 0.0 }
}

// The days a year that each fleet waits for a part, when this many are in stock.
pub fn plain_waiting(part: Part, fleets: [Fleet], stock: Int) -> List<F64> {
  var all_hours = 0.0
  for fleet in fleets { all_hours += plain_hours(part, fleet) }
  if all_hours == 0.0 { return fleets.map(_ => 0.0) }

  mean = F64(part.failure_rate) / 1000.0 * all_hours * F64(part.repair_days) / 365.0
  var chance = (-mean).exp(), aircraft_waiting = 0.0
  for in_repair in 0..60 {
    aircraft_waiting += chance * F64(max(in_repair - stock, 0))
    chance *= mean / F64(in_repair + 1)
  }

  fleets.map(fleet => 365.0 * aircraft_waiting * plain_hours(part, fleet) / all_hours)
}

// The weighted days that one more spare prevents.
pub fn plain_saving(part: Part, fleets: [Fleet], weights: Weights, stock: Int) -> F64 {
  (before, after) = (plain_waiting(part, fleets, stock), plain_waiting(part, fleets, stock + 1))
  var saving = 0.0
  for at, fleet in fleets {
    saving += F64(weights.by_fleet.get(fleet.id) else 1) * (before[at] - after[at])
  }

  saving
}

// The real days that one more spare prevents, among the fleets that have any weight.
pub fn plain_counted(part: Part, fleets: [Fleet], weights: Weights, stock: Int) -> F64 {
  (before, after) = (plain_waiting(part, fleets, stock), plain_waiting(part, fleets, stock + 1))
  var days = 0.0
  for at, fleet in fleets {
    if weights.by_fleet.get(fleet.id) != some(0) { days += before[at] - after[at] }
  }

  days
}

// How many units a part lacks of its minimum.
pub fn plain_lack(part: Part, stock: Int) -> Int {
  if part.fleets.is_empty() { 0 } else { max((part.minimum else 0) - stock, 0) }
}

// The days a year that each fleet waits for all the parts, with these bought.
pub fn plain_days(drawn: Airline, quantities: [Size]) -> List<F64> {
  var days = drawn.fleets.map(_ => 0.0)
  for at, part in drawn.parts {
    for fleet, waiting in plain_waiting(part, drawn.fleets, part.owned + quantities[at]) {
      days[fleet] += waiting
    }
  }

  days
}

// The page rounds each of a few dozen terms to a second, and a weight multiplies that by ten.
pub const rounding_days = 0.002

pub fn are_near(days: [F64], expected: [F64]) -> Bool {
  days.size == expected.size
    and List.filled_by(days.size, at => days[at].is_near(expected[at], rounding_days)).all(it => it)
}

test "a sketch is an airline that the page would take" (sketch: Sketch, limits: LimitsSketch) {
  sketch.drawn().check()
  sketch.drawn_with(limits).check()
}
