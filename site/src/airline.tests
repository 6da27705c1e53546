import ./samples { generator, jets, limited, props, small_airline, valve }
import ./sketches { Sketch }
import ./sheets

test "a shared part fails as often as all its fleets' flying makes it" {
  fleets = small_airline().fleets
  expect valve().failures_a_year(fleets) == 20.0
  expect valve().in_repair(fleets) == 4.0
  expect Part { ..valve(), fleets: [props, props] }.in_repair(fleets) == 1.0
}

test "saving a part replaces the one with its id, or adds it" {
  var airline = small_airline()
  airline.save_part(Part { ..valve(), owned: 9 })
  airline.save_part(Part { ..valve(), id: unsaved, name: "Pump", fleets: [props, 99, jets] })
  expect airline.parts.map(part => (part.id, Int(part.owned))) == [(3, 0), (4, 9), (5, 0), (6, 2)]
  expect airline.parts[3].fleets == [jets, props]
  airline.check()
}

test "a part can't be entered twice, however it's spelled" {
  var airline = small_airline()
  airline.save_part(Part { ..generator(), id: unsaved, name: " VALVE " })
  expect airline.check() fails :part_name_taken("Valve")
}

test "a fleet can't be entered twice" {
  var airline = small_airline()
  airline.save_fleet(Fleet { id: unsaved, name: "jets", aircraft: 1, hours: 1 })
  expect airline.check() fails :fleet_name_taken("Jets")
}

test "a fleet's name has to survive a trip through a CSV file" {
  var airline = small_airline()
  airline.fleets[0].name = "Jets; Props"
  expect airline.check() fails :semicolon_in_fleet_name
}

test "removing a fleet leaves its parts, and no trace of it" {
  var airline = small_airline()
  airline.weights.by_fleet[jets] = 7
  airline.save_weighting("Jets first")
  airline.remove_fleet(jets)
  expect airline.parts.map(part => part.fleets) == [[], [props], [props]]
  expect airline.weights == Weights {} and airline.weightings[0].weights == Weights {}
}

test "a weighting is replaced by one of the same name" {
  var airline = small_airline()
  airline.save_weighting("Summer")
  airline.weights.by_fleet[props] = 3
  expect not airline.is_using(airline.weightings[0])
  airline.save_weighting("summer")
  expect airline.weightings.size == 1 and airline.is_using(airline.weightings[0])
}

test "the limits on fleets, parts and units in repair are exact" {
  var airline = Airline { ..small_airline(), parts: [] }
  airline.save_part(Part { ..valve(), failure_rate: 625, repair_days: 146 })
  airline.check()
  airline.parts[0].failure_rate = 625.0001
  expect airline.check() fails :too_much_in_repair

  airline.parts.clear()
  for n in 0..500 { airline.save_part(Part { ..valve(), name: "Part {n}" }) }
  for n in 2..24 {
    airline.save_fleet(Fleet { id: unsaved, name: "{n}", aircraft: 1, hours: 1 })
  }

  airline.check()
  airline.save_part(valve())
  expect airline.check() fails :too_many_parts
  airline.save_fleet(Fleet { id: unsaved, name: "One more", aircraft: 1, hours: 1 })
  expect airline.check() fails :too_many_fleets
}

test "an airline reads back as it was written, and a damaged one isn't read" {
  text = json.encode(small_airline())
  expect Airline.from_json(text) == small_airline()
  expect Airline.from_json(text.replace(`"id":4`, `"id":3`)) is none
  expect Airline.from_json(text.replace(`"owned":2`, `"owned":-2`)) is none
  expect Airline.from_json(text.replace("Propeller", "Valve")) is none
}

test "an id that could be given out again isn't read" {
  expect Airline.from_json(json.encode(Airline { ..small_airline(), last_id: 4 })) is none
  expect Airline.from_json(json.encode(small_airline()).replace(`"id":4`, `"id":0`)) is none
}

test "the limit on units in repair is for all the parts together" {
  var airline = Airline { ..small_airline(), parts: [] }
  for name in ["Valve", "Pump"] {
    airline.save_part(Part { ..valve(), name: Name(name), failure_rate: 625 })
  }

  airline.check()
  airline.save_part(Part { ..generator(), id: unsaved })
  expect airline.check() fails :too_much_in_repair
}

test "a weighting is out of use once any one fleet's weight has moved" (sketch: Sketch) {
  drawn = sketch.drawn()
  in_use = drawn.weightings.last() else panic("a sketch has weightings")
  expect drawn.is_using(in_use)
  for fleet in drawn.fleets {
    var moved = copy drawn
    moved.weights.by_fleet[fleet.id] = Weight((drawn.weights.of(fleet.id) + 1) % (max_weight + 1))
    expect not moved.is_using(in_use)
  }
}

test "a new fleet has a weight of 1 everywhere, even if it takes another's place" {
  var airline = small_airline()
  airline.weights.by_fleet[jets] = 4
  airline.weights.by_fleet[props] = 7
  airline.save_weighting("Earlier")
  airline.remove_fleet(props)
  airline.save_fleet(Fleet { name: "Props", aircraft: 1, hours: 1 })
  expect airline.weights.in_order(airline.fleets) == [4, 1]
  expect airline.weightings[0].weights.in_order(airline.fleets) == [4, 1]
}

test "a backup isn't read if the next fleet would get a part, a weight or a panic from it" {
  var damaged = small_airline()
  match each(0..3) {
    0 => damaged.parts[0].fleets.push(6)
    1 => damaged.weights.by_fleet[6] = 9
    else => damaged.last_id = 4_294_967_295
  }

  expect Airline.from_json(json.encode(damaged)) is none
}

test "a backup isn't read if any of its sections is missing" (sketch: Sketch, is_kept: [Bool; 6]) {
  drawn = sketch.drawn()
  whole = json.parse(json.encode(drawn))
  var kept = List<Text>()
  for at, name in ["fleets", "parts", "budget", "weights", "weightings", "last_id"] {
    if is_kept[at] { kept.push("\"{name}\":{whole.at(name).json()}") }
  }

  expect Airline.from_json("\{{kept.join(",")}}") == if kept.size == 6 { some(drawn) } else { none }
}

test "a minimum can equal its maximum but not pass it, and more than the maximum can be owned" {
  limited(small_airline(), "Valve", minimum: 1, maximum: 1).check()
  expect limited(small_airline(), "Valve", minimum: 1, maximum: 0)
    .check() fails :minimum_above_maximum(1, 0)
}

test "the minimums can add up to 10,000, counting those that are owned or that no fleet uses" {
  var airline = limited(limited(small_airline(), "Valve", minimum: 9999), "Generator", minimum: 1)
  airline.parts[0].fleets.clear()
  airline.check()
  airline.parts[0].minimum = 2
  expect airline.check() fails :minimums_too_high
}

test "limits read back as they were written, and bad ones aren't read" {
  airline = limited(small_airline(), "Valve", minimum: 0, maximum: 12)
  text = json.encode(airline)
  expect Airline.from_json(text) == airline
  expect Airline.from_json(text.replace(`"minimum":0`, `"minimum":` + each("13", "-1", "2.5")))
    is none
}

test "an airline that was saved before there were limits opens with none" {
  older = `{"fleets":[{"id":1,"name":"Jets","aircraft":10,"hours":3000}],"parts":[{"id":2,"name":"Seal","price":1200.00,"failure_rate":0.2500,"repair_days":73,"owned":0,"fleets":[1]}],"budget":1000000.00,"weights":{"by_fleet":[]},"weightings":[],"last_id":2}`
  expect Airline.from_json(older) == samples.jets_and_seal()
  expect json.encode(samples.jets_and_seal()) == older
}

test "a delivery charge reads back as it was written" (charge: Charge) {
  airline = samples.charged(small_airline(), charge)
  expect Airline.from_json(json.encode(airline))?.charge() == charge
}

test "a bad delivery charge isn't read" {
  text = json.encode(samples.charged(small_airline(), 750.50))
  expect Airline.from_json(text.replace("750.50", each("-5", "10.005", "1000000.01"))) is none
}

test "an airline with a charge of $0 is saved as it was before there was a charge" {
  text = json.encode(samples.charged(samples.charged(small_airline(), 500), 0))
  expect not text.contains("charge") and Airline.from_json(text)?.charge() == 0
}

test "a replacement has ids of its own, and is otherwise just what was opened" (
  sketch: Sketch,
  limits: sketches.LimitsSketch,
  cents: u16,
) {
  opened = sketches.with_charge(sketch.drawn_with(limits), cents)
  var current = small_airline()
  current.replace_with(opened)
  current.check()
  expect current.fleets.all(it => it.id > 5) and current.parts.all(it => it.id > 5)
  expect (current.budget, current.charge()) == (opened.budget, opened.charge())
  expect sheets.write_parts(current.parts, current.fleets)
    == sheets.write_parts(opened.parts, opened.fleets)
  expect current.weights.in_order(current.fleets) == opened.weights.in_order(opened.fleets)
  expect current.weightings.map(it => (it.name, it.weights.in_order(current.fleets)))
    == opened.weightings.map(it => (it.name, it.weights.in_order(opened.fleets)))

  // Opening it again changes nothing.
  once = copy current
  current.replace_with(opened)
  expect current == once
}

test "opening a backup uses up no more ids than it needs" {
  var current = small_airline()
  current.replace_with(Airline { ..samples.jets_and_seal(), last_id: 4_000_000_000 })
  expect current.last_id == 7
}
