// How much of the curve is in view, and the controls that move the budget along it.
import icons { Icon }
import ./commands
import ./drawing { Axis, Frame }
import ./money { Budget, Usd }
import ./planning
import ./show
import ./slider { Slider }
import ./workbook

// At this width, a notch of the slider is still a whole number of cents.
const least_dollars = 100.0
const notches_an_interval = 100

// Each level halves the money that's in view.
var zoom = 0

// The curve may have changed since the zoom was chosen, so this is the nearest level that suits it.
live level =
  @zoom.clamp(-halvings(F64(planning.without_budget.cost()), @usual_dollars), @closest_level)

live closest_level = halvings(@usual_dollars, least_dollars)
live usual_dollars = max(F64(planning.without_budget.reach()), least_dollars)

// How often an amount has to be halved to be within a limit.
fn halvings(amount: F64, limit: F64) -> Int {
  max(amount / limit, 1.0).log2().ceil().to_int_clamped()
}

// The axes don't depend on the budget, so they hold still while it's dragged.
pub live frame = Frame {
  dollars: Axis.covering(max(@usual_dollars / 2.0.powi(@level), least_dollars)),
  days: Axis.covering(planning.without_budget.days_before(), most: 8),
}

live notches = @frame.dollars.intervals * notches_an_interval

fn notch_at(fraction: F64) -> Int {
  (fraction * F64(@notches)).round().to_int_clamped(0, @notches)
}

fn move_to_notch(notch: Int) {
  amount = Usd.units(notch * @frame.dollars.interval * 100 / notches_an_interval)
  commands.slide_budget(Budget(min(amount, money.max_budget)))
}

// `fraction` is how far across the chart to go.
pub fn move_budget(fraction: F64) { move_to_notch(notch_at(fraction)) }

pub view BudgetSlider() {
  <Slider
    class="handle"
    aria-label="Budget on the curve"
    aria-valuetext={show.dollars(workbook.budget)}
    only_by_thumb={true}
    max={@notches}
    notch={notch_at(@frame.dollars.fraction(F64(workbook.budget)))}
    on.slide={move_to_notch(value)}
  />
}

pub view ZoomButtons() {
  shows_all = F64(@frame.dollars.end()) >= F64(planning.without_budget.cost())

  <div class="zoom">
    <button
      class="ghost icon small"
      aria-label="Zoom out"
      data-tip="Zoom out"
      disabled={shows_all}
      on.click={@zoom = @level - 1}
    >
      <Icon name={icons.zoom_out}/>
    </button>
    <button
      class="ghost icon small"
      aria-label="Zoom in"
      data-tip="Zoom in"
      disabled={@level == @closest_level}
      on.click={@zoom = @level + 1}
    >
      <Icon name={icons.zoom_in}/>
    </button>
  </div>
}
