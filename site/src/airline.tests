import ./samples { props, small_airline, valve }
import ./sketches { Sketch }

test "a shared part fails as often as all its fleets' flying makes it" {
  fleets = small_airline().fleets
  expect valve().failures_a_year(fleets) == 20.0
  expect valve().in_repair(fleets) == 4.0
  expect Part { ..valve(), fleets: [props, props] }.in_repair(fleets) == 1.0
}

test "a weighting is out of use once any one fleet's weight has moved" (sketch: Sketch) {
  drawn = sketch.drawn()
  in_use = drawn.weightings.last() else panic("a sketch has weightings")
  expect drawn.is_using(in_use)
  for fleet in drawn.fleets {
    var moved = copy drawn
    moved.weights.by_fleet[fleet.id] = Weight((drawn.weights.of(fleet.id) + 1) % (max_weight + 1))
    expect not moved.is_using(in_use)
  }
}
