import ./samples { limited, small_airline }
import ./sketches { Sketch }

test "an airline reads back as it was written, and a damaged one isn't read" {
  text = json.encode(small_airline())
  expect Airline.from_json(text) == small_airline()
  expect Airline.from_json(text.replace(`"id":4`, `"id":3`)) is none
  expect Airline.from_json(text.replace(`"owned":2`, `"owned":-2`)) is none
  expect Airline.from_json(text.replace("Propeller", "Valve")) is none
}

test "an id that could be given out again isn't read" {
  expect Airline.from_json(json.encode(Airline { ..small_airline(), last_id: 4 })) is none
  expect Airline.from_json(json.encode(small_airline()).replace(`"id":4`, `"id":0`)) is none
}

test "a backup isn't read if the next fleet would get a part, a weight or a panic from it" {
  var damaged = small_airline()
  match each(0..3) {
    0 => damaged.parts[0].fleets.push(6)
    1 => damaged.weights.by_fleet[6] = 9
    else => damaged.last_id = 4_294_967_295
  }

  expect Airline.from_json(json.encode(damaged)) is none
}

test "a backup isn't read if any of its sections is missing" (sketch: Sketch, is_kept: [Bool; 6]) {
  drawn = sketch.drawn()
  whole = json.parse(json.encode(drawn))
  var kept = List<Text>()
  for at, name in ["fleets", "parts", "budget", "weights", "weightings", "last_id"] {
    if is_kept[at] { kept.push("\"{name}\":{whole.at(name).json()}") }
  }

  expect Airline.from_json("\{{kept.join(",")}}") == if kept.size == 6 { some(drawn) } else { none }
}

test "limits read back as they were written, and bad ones aren't read" {
  airline = limited(small_airline(), "Valve", minimum: 0, maximum: 12)
  text = json.encode(airline)
  expect Airline.from_json(text) == airline
  expect Airline.from_json(text.replace(`"minimum":0`, `"minimum":` + each("13", "-1", "2.5")))
    is none
}

test "an airline that was saved before there were limits opens with none" {
  older = `{"fleets":[{"id":1,"name":"Jets","aircraft":10,"hours":3000}],"parts":[{"id":2,"name":"Seal","price":1200.00,"failure_rate":0.2500,"repair_days":73,"owned":0,"fleets":[1]}],"budget":1000000.00,"weights":{"by_fleet":[]},"weightings":[],"last_id":2}`
  expect Airline.from_json(older) == samples.jets_and_seal()
  expect json.encode(samples.jets_and_seal()) == older
}

test "a delivery charge reads back as it was written" (charge: Charge) {
  airline = samples.charged(small_airline(), charge)
  expect Airline.from_json(json.encode(airline))?.charge() == charge
}

test "a bad delivery charge isn't read" {
  text = json.encode(samples.charged(small_airline(), 750.50))
  expect Airline.from_json(text.replace("750.50", each("-5", "10.005", "1000000.01"))) is none
}

test "an airline with a charge of $0 is saved as it was before there was a charge" {
  text = json.encode(samples.charged(samples.charged(small_airline(), 500), 0))
  expect not text.contains("charge") and Airline.from_json(text)?.charge() == 0
}
