// The curve of waiting against money, with a strip under it that has a tile for each unit.
import ./chart_frame { BudgetSlider, ZoomButtons }
import ./curve { Curve, Step }
import ./drawing { side }
import ./money { Usd }
import ./planning
import ./readout { Readout }
import ./show
import ./slider
import ./workbook

live frame = chart_frame.frame
live bought = @frame.thin(planning.bought)
live without_budget = @frame.thin(planning.without_budget)

// A budget that's off the chart is drawn at its right edge.
live budget_x = min(@frame.x(workbook.budget), side)

fn percent_of_side(position: F64) -> F64 { (100.0 * position / side).round_to(2) }

// The step whose tile is this far across the chart. There's none where the money is left over, or
// goes on delivery.
fn step_at(fraction: F64) -> Step? {
  amount = Usd.units((fraction * F64(@frame.dollars.end()) * 100.0).to_int_clamped())
  if amount < workbook.charge { return none }
  if amount < workbook.budget {
    planning.bought.first_past(amount)
  } else {
    planning.without_budget.first_past(amount)
  }
}

pub view Chart() {
  var pointer: F64? = none
  var is_dragging = false
  live pointed = if @pointer is some(fraction) and not @is_dragging {
    step_at(fraction)
  } else {
    none
  }

  fn follow(event: PointerEvent) {
    fraction = (event.x / event.width).clamp(0.0, 1.0)
    @pointer = fraction
    if @is_dragging { chart_frame.move_budget(fraction) }
  }

  <figure class="chart">
    <figcaption>
      <span>"Days a year that aircraft wait for parts"</span>
      <Legend/>
      <ZoomButtons/>
    </figcaption>
    <div class="layers">
      <BudgetSlider/>
      <div
        class="surface"
        on.pointerdown={
          // A finger may only be starting to scroll, so it has to use the handle.
          @is_dragging = event.button == 0 and not slider.can_scroll(event)
          follow(event)
        }
        on.pointermove={follow(event)}
        on.pointerup={@is_dragging = false}
        on.pointercancel={(@is_dragging, @pointer) = (false, none)}
        on.pointerleave={if not event.touch { @pointer = none }}
      >
        <Plot pointed={@pointed}/>
        <Strip/>
      </div>
      <p class="axis-title">
        if planning.without_budget.delivery > 0 {
          "Money spent, starting with the delivery charge. "
        } else {
          "Money spent. "
        }
        "Each tile is one spare, as wide as its price. Drag the handle to try another budget."
      </p>
      <Readout pointed={@pointed}/>
    </div>
  </figure>
}

view Plot(pointed: Step?) {
  <div class="plot">
    <Axes/>
    <Bands/>
    if pointed is some(step) {
      left = @frame.x(step.purchase.spent - step.purchase.price)
      right = min(@frame.x(step.purchase.spent), side)
      <div
        class="pointed"
        style.left="{percent_of_side(left)}%"
        style.width="{percent_of_side(right - left)}%"
      ></div>
    }
    <div
      class="budget-line"
      class.on-the-right={@budget_x > side / 2.0}
      style.left="{percent_of_side(@budget_x)}%"
    >
      <span>
        if @frame.x(workbook.budget) > side { "Budget is off the chart →" } else { "Budget" }
      </span>
    </div>
    <Dot x={@frame.x(planning.plan.spent)} y={@frame.y(planning.bought.days_after())}/>
  </div>
}

view Legend() {
  <ul class="legend">
    for at, fleet in workbook.fleets {
      <li class="swatched fleet-{show.color_of(at)}">{fleet.name}</li>
    }
  </ul>
}

view Axes() {
  for days in @frame.days.ticks() {
    <div class="days-tick" style.top="{percent_of_side(@frame.y(F64(days)))}%">
      <span>
        {if @frame.days.end() < 100_000 { days.with_commas() } else { show.short(days) }}
      </span>
    </div>
  }
  for dollars in @frame.dollars.ticks() {
    <span class="dollars-tick" style.left="{100.0 * @frame.dollars.fraction(F64(dollars))}%">
      "${show.short(dollars)}"
    </span>
  }
}

view Bands() {
  (before, after) = (planning.bought.days_before(), planning.bought.days_after())

  <svg
    viewBox="0 0 {side} {side}"
    preserveAspectRatio="none"
    role="img"
    aria-label="Waiting falls from {show.estimate(before)} days a year to {show.estimate(after)} as {show.dollars(planning.plan.spent)} is spent."
  >
    <g class="beyond">
      for fleet in 0..workbook.fleets.size {
        <path class="band fleet-{show.color_of(fleet)}" d={@frame.band(@without_budget, fleet)}/>
      }
    </g>
    <path class="line beyond-line" d={@frame.line(@without_budget)}/>
    <g class="bought">
      for fleet in 0..workbook.fleets.size {
        <path class="band fleet-{show.color_of(fleet)}" d={@frame.band(@bought, fleet)}/>
      }
    </g>
    <path class="line bought-line" d={@frame.line(@bought)}/>
  </svg>
}

view Dot(x: F64, y: F64) {
  if x <= side {
    <div class="dot" style.left="{percent_of_side(x)}%" style.top="{percent_of_side(y)}%"></div>
  }
}

view Strip() {
  <svg class="strip" viewBox="0 0 {side} {side}" preserveAspectRatio="none" aria-hidden="true">
    <g class="beyond"><Tiles curve={@without_budget}/></g>
    <rect class="cover" width={@budget_x} height={side}/>
    <g class="bought"><Tiles curve={@bought}/></g>
  </svg>
}

view Tiles(curve: Curve) {
  for fleet in 0..workbook.fleets.size {
    <path class="fleet-{show.color_of(fleet)}" d={@frame.tiles(curve, planning.forecasts, fleet)}/>
  }
}
