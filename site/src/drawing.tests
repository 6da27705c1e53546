import ./samples { small_curve, small_forecasts }

// $10 to a unit across, and 2 days to a unit up.
const frame = Frame { dollars: Axis.covering(10_000.0), days: Axis.covering(2000.0) }

test "an axis has round ticks" {
  expect Axis.covering(1865.2).ticks() == [0, 500, 1000, 1500, 2000]
  expect Axis.covering(600.0).ticks() == [0, 100, 200, 300, 400, 500, 600]
  expect Axis.covering(0.0).ticks() == [0, 1]
}

test "an axis reaches its value, with little to spare" (value: u32) {
  end = Axis.covering(F64(value)).end()
  expect value <= end <= Int(value) * 3 / 2 + 1
}

test "the line has a point for the start and for each unit" {
  expect frame.line(small_curve(1000)) == "M0.0,67.4 50.0,206.5 100.0,309.8"
}

test "each fleet's band sits on the one before" {
  expect frame.band(small_curve(500), 0) == "M0.0,528.7 50.0,633.0 50.0,1000.0 0.0,1000.0Z"
  expect frame.band(small_curve(500), 1) == "M0.0,67.4 50.0,206.5 50.0,633.0 0.0,528.7Z"
}

test "a shared part's tile is divided between its fleets" {
  expect frame.tiles(small_curve(500), small_forecasts(), 0) == "M0.0,1000.0V250.0H48.5V1000.0Z"
  expect frame.tiles(small_curve(500), small_forecasts(), 1) == "M0.0,250.0V0.0H48.5V250.0Z"
  expect frame.tiles(small_curve(5000), small_forecasts(), 1)
    .ends_with("M200.0,1000.0V0.0H498.5V1000.0Z")
}

test "steps are left out if they're off the edge or too close to see" {
  expect frame.thin(small_curve(1_000_000)).steps.map(it => it.number) == [1, 2, 3, 4, 5, 6, 7, 8]
  far = Frame { ..frame, dollars: Axis.covering(6_000_000.0) }
  expect far.thin(small_curve(10_000)).steps.map(it => it.number) == [4, 5, 6, 7, 10]
}

test "the curve is level across the delivery charge, which has no tile" {
  curve = frame.thin(small_curve(1500, charge: 1000))
  expect frame.line(curve) == "M0.0,67.4 100.0,67.4 150.0,206.5"
  expect frame.band(curve, 0)
    == "M0.0,528.7 100.0,528.7 150.0,633.0 150.0,1000.0 100.0,1000.0 0.0,1000.0Z"
  expect frame.tiles(curve, small_forecasts(), 0) == "M100.0,1000.0V250.0H148.5V1000.0Z"
  expect frame.line(small_curve(1499, charge: 1000)) == "M0.0,67.4"
}

test "a charge only moves the steps that are drawn, even where they're too close to see" {
  far = Frame { ..frame, dollars: Axis.covering(6_000_000.0) }
  curve = far.thin(small_curve(1_010_000, charge: 1_000_000))
  expect curve.steps.map(it => it.number) == [4, 5, 6, 7, 10] and curve.delivery == 1_000_000
}
