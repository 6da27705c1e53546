// A slider for each fleet's weight, beside what the plan does for that fleet.
import ./airline { Fleet, Weight }
import ./commands
import ./plan { Outcome }
import ./planning
import ./show
import ./slider { Slider }
import ./workbook

live outcomes = planning.plan.outcomes(planning.forecasts, workbook.fleets.size)

pub view Importance() {
  <section class="importance">
    <hgroup>
      <h2>"Importance of each fleet"</h2>
      <p>"At ×3, one day of its waiting counts as three."</p>
    </hgroup>
    for at, fleet in workbook.fleets {
      <FleetWeight
        fleet={fleet}
        color={show.color_of(at)}
        weight={workbook.weights[at]}
        outcome={@outcomes[at]}
      />
    }
  </section>
}

view FleetWeight(fleet: Fleet, color: Int, weight: Weight, outcome: Outcome) {
  <div class="fleet fleet-{color}">
    <span class="swatched name">{fleet.name}</span>
    <strong class="weight">"×{weight}"</strong>
    <Slider
      class="slider"
      aria-label="Weight of {fleet.name}"
      style.--filled="{100 * weight / airline.max_weight}%"
      max={airline.max_weight}
      notch={weight}
      on.slide={commands.set_weight(fleet.id, Weight(value))}
    />
    <small class="money">"Gets {show.dollars(outcome.spent)}"</small>
    <small class="days">
      if workbook.no_part_has_fleet {
        "Uses no parts"
      } else {
        "Waits {show.estimate(outcome.days_before)} → "
        <b>{show.estimate(outcome.days_after)}</b>
        " days"
      }
    </small>
  </div>
}

// The whole budget as a bar, of which each fleet has its part.
pub view Division() {
  <div class="division" role="img" aria-label="The budget, divided among the fleets">
    for at, outcome in @outcomes key at {
      if outcome.spent == 0 { continue }
      (spent, budget) = (F64(outcome.spent), F64(workbook.budget))
      <div
        class="fleet-{show.color_of(at)}"
        style.width="{(100.0 * spent / budget).round_to(2)}%"
        data-tip="{workbook.fleets[at].name}: {show.percent(spent, budget)} of the budget"
      ></div>
    }
  </div>
}
