// The curve of waiting against money, with a strip under it that has a tile for each unit.
import ./curve { Curve }
import ./drawing { Axis, Frame, side }
import ./planning
import ./show
import ./workbook

live frame = Frame {
  dollars: Axis.covering(max(F64(planning.unlimited.reach()), 100.0)),
  days: Axis.covering(planning.unlimited.days_before()),
}

live bought = @frame.thin(planning.bought)
live unlimited = @frame.thin(planning.unlimited)

// A budget that's off the chart is drawn at its right edge.
live budget_x = min(@frame.x(workbook.budget), side)

fn percent_of_side(position: F64) -> F64 { (100.0 * position / side).round_to(2) }

pub view Chart() {
  <figure class="chart">
    <figcaption><span>"Days a year that aircraft wait for parts"</span><Legend/></figcaption>
    <div class="plot">
      <Axes/>
      <Bands/>
      <div class="budget-line" style.left="{percent_of_side(@budget_x)}%"></div>
      <Dot x={@frame.x(planning.plan.spent)} y={@frame.y(planning.bought.days_after())}/>
    </div>
    <Strip/>
    <p class="axis-title">"Money spent. Each tile is one spare, as wide as its price."</p>
  </figure>
}

view Legend() {
  <ul class="legend">
    for at, fleet in workbook.fleets {
      <li class="swatched fleet-{show.color_of(at)}">{fleet.name}</li>
    }
  </ul>
}

view Axes() {
  for days in @frame.days.ticks() {
    <div class="days-tick" style.top="{percent_of_side(@frame.y(F64(days)))}%">
      <span>{days.with_commas()}</span>
    </div>
  }
  for dollars in @frame.dollars.ticks() {
    <span class="dollars-tick" style.left="{100.0 * @frame.dollars.fraction(F64(dollars))}%">
      {show.short_dollars(dollars)}
    </span>
  }
}

view Bands() {
  (before, after) = (planning.bought.days_before(), planning.bought.days_after())

  <svg
    viewBox="0 0 {side} {side}"
    preserveAspectRatio="none"
    role="img"
    aria-label="Waiting falls from {show.estimate(before)} days a year to {show.estimate(after)} as {show.dollars(planning.plan.spent)} is spent."
  >
    <g class="beyond">
      for fleet in 0..workbook.fleets.size {
        <path class="band fleet-{show.color_of(fleet)}" d={@frame.band(@unlimited, fleet)}/>
      }
    </g>
    <path class="line beyond-line" d={@frame.line(@unlimited)}/>
    <g class="bought">
      for fleet in 0..workbook.fleets.size {
        <path class="band fleet-{show.color_of(fleet)}" d={@frame.band(@bought, fleet)}/>
      }
    </g>
    <path class="line bought-line" d={@frame.line(@bought)}/>
  </svg>
}

view Dot(x: F64, y: F64) {
  if x <= side {
    <div class="dot" style.left="{percent_of_side(x)}%" style.top="{percent_of_side(y)}%"></div>
  }
}

view Strip() {
  <svg class="strip" viewBox="0 0 {side} {side}" preserveAspectRatio="none" aria-hidden="true">
    <g class="beyond"><Tiles curve={@unlimited}/></g>
    <rect class="cover" width={@budget_x} height={side}/>
    <g class="bought"><Tiles curve={@bought}/></g>
  </svg>
}

view Tiles(curve: Curve) {
  for fleet in 0..workbook.fleets.size {
    <path class="fleet-{show.color_of(fleet)}" d={@frame.tiles(curve, planning.forecasts, fleet)}/>
  }
}
