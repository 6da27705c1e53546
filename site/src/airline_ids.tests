import ./samples { small_airline }
import ./sheets
import ./sketches { Sketch }

test "a replacement has ids of its own, and is otherwise just what was opened" (
  sketch: Sketch,
  limits: sketches.LimitsSketch,
  cents: u16,
) {
  opened = sketches.with_charge(sketch.drawn_with(limits), cents)
  var current = small_airline()
  current.replace_with(opened)
  current.check()
  expect current.fleets.all(it => it.id > 5) and current.parts.all(it => it.id > 5)
  expect (current.budget, current.charge()) == (opened.budget, opened.charge())
  expect sheets.write_parts(current.parts, current.fleets)
    == sheets.write_parts(opened.parts, opened.fleets)
  expect current.weights.in_order(current.fleets) == opened.weights.in_order(opened.fleets)
  expect current.weightings.map(it => (it.name, it.weights.in_order(current.fleets)))
    == opened.weightings.map(it => (it.name, it.weights.in_order(opened.fleets)))

  // Opening it again changes nothing.
  once = copy current
  current.replace_with(opened)
  expect current == once
}

test "opening a backup uses up no more ids than it needs" {
  var current = small_airline()
  current.replace_with(Airline { ..samples.jets_and_seal(), last_id: 4_000_000_000 })
  expect current.last_id == 7
}

// A sketch's ids run backward, so neither airline is numbered from 1.
test "two airlines have the same fleets and parts whatever their ids, until one is edited" (
  sketch: Sketch,
) {
  drawn = sketch.drawn()
  var other = Airline { ..drawn.numbered_after(70), budget: 1, weightings: [] }
  expect drawn.has_same_fleets_and_parts(other) and other.has_same_fleets_and_parts(drawn)
  match each(0..3) {
    0 => other.parts[3].owned += 1
    1 => other.fleets[4].aircraft += 1
    else => other.parts.truncate(3)
  }

  expect not drawn.has_same_fleets_and_parts(other)
}
