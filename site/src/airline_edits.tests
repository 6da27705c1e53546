import ./samples { jets, props, small_airline, valve }

test "putting in a part replaces the one with its id, or adds it" {
  var airline = small_airline()
  airline.put_part(Part { ..valve(), owned: 9 })
  airline.put_part(Part { ..valve(), id: unsaved, name: "Pump", fleets: [props, 99, jets] })
  expect airline.parts.map(part => (part.id, Int(part.owned))) == [(3, 0), (4, 9), (5, 0), (6, 2)]
  expect airline.parts[3].fleets == [jets, props]
  airline.check()
}

test "removing a fleet leaves its parts, and no trace of it" {
  var airline = small_airline()
  airline.weights.by_fleet[jets] = 7
  airline.save_weighting("Jets first")
  airline.remove_fleet(jets)
  expect airline.parts.map(part => part.fleets) == [[], [props], [props]]
  expect airline.weights == Weights {} and airline.weightings[0].weights == Weights {}
}

test "a weighting is replaced by one of the same name" {
  var airline = small_airline()
  airline.save_weighting("Summer")
  airline.weights.by_fleet[props] = 3
  expect not airline.is_using(airline.weightings[0])
  airline.save_weighting("summer")
  expect airline.weightings.size == 1 and airline.is_using(airline.weightings[0])
}

test "a new fleet has a weight of 1 everywhere, even if it takes another's place" {
  var airline = small_airline()
  airline.weights.by_fleet[jets] = 4
  airline.weights.by_fleet[props] = 7
  airline.save_weighting("Earlier")
  airline.remove_fleet(props)
  airline.save_fleet(Fleet { name: "Props", aircraft: 1, hours: 1 })
  expect airline.weights.in_order(airline.fleets) == [4, 1]
  expect airline.weightings[0].weights.in_order(airline.fleets) == [4, 1]
}
