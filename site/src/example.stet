// The made-up airline that a first visit opens with. Its generator costs as much as forty of its
// bleed air valves.
import ./airline { Airline, FailureRate, Fleet, Part, RepairDays, Stock, Weight, Weights }
import ./money { Price }

const long_haul = 1
const short_haul = 2
const regional = 3
const freighters = 4

pub const example_airline = make_example()

// It's still the example with the buyer's own budget, delivery charge, weights and weightings.
pub fn is_example(entered: Airline) -> Bool { entered.has_same_fleets_and_parts(example_airline) }

fn make_example() -> Airline {
  var airline = Airline {
    fleets: [
      Fleet { id: long_haul, name: "Long-haul", aircraft: 8, hours: 4600 },
      Fleet { id: short_haul, name: "Short-haul", aircraft: 22, hours: 3100 },
      Fleet { id: regional, name: "Regional", aircraft: 16, hours: 2200 },
      Fleet { id: freighters, name: "Freighters", aircraft: 6, hours: 3400 },
    ],
    budget: 900_000,
    last_id: 4,
  }

  for part in example_parts() { airline.put_part(part) }
  save_weighting(edit airline, "Even-handed", [1, 1, 1, 1])
  save_weighting(edit airline, "Long-haul first", [6, 2, 1, 2])
  save_weighting(edit airline, "Holiday season", [2, 5, 4, 1])
  save_weighting(edit airline, "Cargo contract", [2, 1, 1, 8])
  airline.weights = Weights {}
  airline
}

fn example_parts() -> List<Part> {
  everyone: List<Int> = [long_haul, short_haul, regional, freighters]
  [
    part("Generator", 96_000, 0.13, 55, 1, [long_haul, short_haul, freighters]),
    part("Bleed air valve", 2400, 0.95, 40, 16, everyone),
    part("Main wheel", 14_500, 2.4, 18, 8, [short_haul]),
    part("Carbon brake", 42_000, 0.55, 35, 2, [long_haul, freighters]),
    part("Fuel pump", 18_900, 0.22, 45, 2, [short_haul, regional]),
    part("Hydraulic pump", 27_500, 0.18, 42, 2, [long_haul, short_haul, freighters]),
    part("Weather radar", 68_000, 0.11, 38, 1, everyone),
    part("Flight computer", 124_000, 0.19, 60, 0, [long_haul]),
    part("Pitot probe", 5600, 0.3, 28, 3, everyone),
    part("Propeller blade", 51_000, 0.24, 70, 0, [regional]),
    part("Starter motor", 23_000, 0.5, 36, 1, [regional]),
    part("Cargo door actuator", 58_000, 0.36, 50, 0, [freighters]),
    part("Cargo roller drive", 8200, 1.9, 24, 2, [freighters]),
    part("Air cycle machine", 74_000, 0.12, 52, 0, [short_haul]),
    part("Windshield", 33_000, 0.16, 48, 0, [long_haul]),
    part("Smoke detector", 1350, 0.42, 21, 4, everyone),
  ]
}

fn part(
  name: airline.Name,
  price: Price,
  failure_rate: FailureRate,
  repair_days: RepairDays,
  owned: Stock,
  fleets: List<Int>,
) -> Part {
  Part { id: airline.unsaved, name, price, failure_rate, repair_days, owned, fleets }
}

fn save_weighting(edit example: Airline, name: airline.Name, weights: [Weight]) {
  for at, weight in weights { example.weights.by_fleet[example.fleets[at].id] = weight }
  example.save_weighting(name)
}

test "the example is fit to plan for" { example_airline.check() }
