import ./samples { generator, limited, small_airline, valve }

test "a part can't be entered twice, however it's spelled" {
  var airline = small_airline()
  airline.put_part(Part { ..generator(), id: unsaved, name: " VALVE " })
  expect airline.check() fails :part_name_taken("Valve")
}

test "a fleet can't be entered twice" {
  var airline = small_airline()
  airline.save_fleet(Fleet { id: unsaved, name: "jets", aircraft: 1, hours: 1 })
  expect airline.check() fails :fleet_name_taken("Jets")
}

test "a fleet's name has to survive a trip through a CSV file" {
  var airline = small_airline()
  airline.fleets[0].name = "Jets; Props"
  expect airline.check() fails :semicolon_in_fleet_name
}

test "the limits on fleets, parts and units in repair are exact" {
  var airline = Airline { ..small_airline(), parts: [] }
  airline.put_part(Part { ..valve(), failure_rate: 625, repair_days: 146 })
  airline.check()
  airline.parts[0].failure_rate = 625.0001
  expect airline.check() fails :too_much_in_repair

  airline.parts.clear()
  for n in 0..500 { airline.put_part(Part { ..valve(), name: "Part {n}" }) }
  for n in 2..24 {
    airline.save_fleet(Fleet { id: unsaved, name: "{n}", aircraft: 1, hours: 1 })
  }

  airline.check()
  airline.put_part(valve())
  expect airline.check() fails :too_many_parts
  airline.save_fleet(Fleet { id: unsaved, name: "One more", aircraft: 1, hours: 1 })
  expect airline.check() fails :too_many_fleets
}

test "the limit on units in repair is for all the parts together" {
  var airline = Airline { ..small_airline(), parts: [] }
  for name in ["Valve", "Pump"] {
    airline.put_part(Part { ..valve(), name: Name(name), failure_rate: 625 })
  }

  airline.check()
  airline.put_part(Part { ..generator(), id: unsaved })
  expect airline.check() fails :too_much_in_repair
}

test "a minimum can equal its maximum but not pass it, and more than the maximum can be owned" {
  limited(small_airline(), "Valve", minimum: 1, maximum: 1).check()
  expect limited(small_airline(), "Valve", minimum: 1, maximum: 0)
    .check() fails :minimum_above_maximum(1, 0)
}

test "the minimums can add up to 10,000, counting those that are owned or that no fleet uses" {
  var airline = limited(limited(small_airline(), "Valve", minimum: 9999), "Generator", minimum: 1)
  airline.parts[0].fleets.clear()
  airline.check()
  airline.parts[0].minimum = 2
  expect airline.check() fails :minimums_too_high
}
