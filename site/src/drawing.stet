// Turns a curve into SVG paths, on a square that the page stretches to fit.
import ./curve { Curve, Step, total }
import ./forecast { Forecast }
import ./money { Usd }

pub const side = 1000.0

// Steps that are closer together than this are drawn as one.
const finest_detail = 0.4

// An axis runs from 0, for a number of round intervals.
pub data Axis { interval: Int, intervals: Int }

// The axis with the smallest round interval that reaches `value` in no more than `most` of them.
pub fn Axis.covering(value: F64, most: Int = 6) -> Axis {
  var power = 1
  loop {
    for digit in [1, 2, 5] {
      intervals = (value / F64(digit * power)).ceil().to_int_clamped()
      if intervals <= most {
        return Axis { interval: digit * power, intervals: max(intervals, 1) }
      }
    }

    power *= 10
  }
}

pub fn Axis.end(self) -> Int { @interval * @intervals }

pub fn Axis.ticks(self) -> List<Int> { List.filled_by(@intervals + 1, n => n * @interval) }

pub fn Axis.fraction(self, value: F64) -> F64 { value / F64(@end()) }

pub data Frame { dollars: Axis, days: Axis }

pub fn Frame.x(self, spent: Usd) -> F64 { side * @dollars.fraction(F64(spent)) }

pub fn Frame.y(self, days: F64) -> F64 { side * (1.0 - @days.fraction(days)) }

// The steps that are worth drawing, up to the first that's past the right edge.
pub fn Frame.thin(self, curve: Curve) -> Curve {
  var steps = List<Step>(), last_x = @x(curve.delivery)
  for at, step in curve.steps {
    if curve.steps.get(at + 1) is some(next) and @x(next.purchase.spent) - last_x < finest_detail {
      continue
    }

    steps.push(step)
    last_x = @x(step.purchase.spent)
    if last_x > side { break }
  }

  Curve { start: curve.start, delivery: curve.delivery, steps }
}

fn point(x: F64, y: F64) -> Text { "{x.to_fixed(1)},{y.to_fixed(1)}" }

// The fleets are stacked with the first at the bottom. This is the top of the lowest `count`.
fn Frame.edge(self, curve: Curve, count: Size) -> List<Text> {
  start = @y(total(curve.start[..count]))
  var points: List<Text> = [point(0.0, start)]
  if curve.delivery > 0 { points.push(point(@x(curve.delivery), start)) }
  for step in curve.steps {
    points.push(point(@x(step.purchase.spent), @y(total(step.days[..count]))))
  }

  points
}

// All the fleets' waiting.
pub fn Frame.line(self, curve: Curve) -> Text { "M{@edge(curve, curve.start.size).join(" ")}" }

// One fleet's waiting.
pub fn Frame.band(self, curve: Curve, fleet: Size) -> Text {
  "M{(@edge(curve, fleet + 1) + @edge(curve, fleet).reversed()).join(" ")}Z"
}

// Each step is a tile as wide as its price, which the fleets that use its part share from the
// bottom up. These are one fleet's pieces. The delivery is no fleet's, and has no tile.
pub fn Frame.tiles(self, curve: Curve, forecasts: [Forecast], fleet: Size) -> Text {
  var path = "", left = @x(curve.delivery)
  for step in curve.steps {
    forecast = forecasts[step.purchase.part]
    right = @x(step.purchase.spent)
    if forecast.hours[fleet] > 0 {
      bottom = side * (1.0 - F64(forecast.hours[..fleet].sum()) / F64(forecast.hours.sum()))
      top = bottom - side * forecast.share_of(fleet)
      gap = min((right - left) / 4.0, 1.5)
      path.add(
        "M{point(left, bottom)}V{top.to_fixed(1)}H{(right - gap).to_fixed(1)}V{bottom.to_fixed(1)}Z"
      )
    }

    left = right
  }

  path
}
