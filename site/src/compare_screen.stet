// The saved weightings side by side, and the parts that are bought under all of them.
import icons { Icon }
import ./budget_field { BudgetField }
import ./commands
import ./comparison { Comparison, Trial }
import ./comparison_table { ComparisonTable }
import ./no_fleet { NoFleetWarning }
import ./planning
import ./short_warning { ShortWarning }
import ./show
import ./workbook

pub view CompareScreen() {
  // This is in the view so that it's only worked out while it's showing.
  live comparison = Comparison.of(
    workbook.weightings, workbook.fleets, planning.forecasts, workbook.budget, workbook.charge,
  )

  <div class="screen">
    <section class="panel summary">
      <Headline comparison={@comparison}/>
      <BudgetField/>
    </section>
    <NoFleetWarning/>
    <ShortWarning/>
    if not @comparison.trials.is_empty() {
      <ul class="trials" tabindex="-1">
        for trial in @comparison.trials key trial.weighting.id { <TrialCard trial={trial}/> }
      </ul>
      <ComparisonTable comparison={@comparison}/>
    }
  </div>
}

view Headline(comparison: Comparison) {
  count = comparison.trials.size

  <hgroup class="headline">
    if count < 2 {
      <h2>"Save {if count == 0 { "two weightings" } else { "another weighting" }} to compare"</h2>
      <p>
        "Move the sliders on the Plan tab, and give the weights a name. A part that's bought under every weighting can be ordered before anyone agrees which fleet matters most."
      </p>
    } else {
      parts = comparison.rows.count(row => row.verdict == :always)
      <h2>
        <em>{parts.with_noun("part")}</em>
        " {if parts == 1 { "is" } else { "are" }} bought under {if count == 2 { "both" } else { "all {count}" }} weightings"
      </h2>
      <p>
        "You can order {comparison.agreed_units().with_noun("spare")} for {show.dollars(comparison.agreed_cost())} whichever one wins. That leaves {show.dollars(workbook.budget - comparison.agreed_cost())} of the budget to decide on."
        if comparison.delivery > 0 {
          " The cost includes the {show.dollars(comparison.delivery)} delivery charge."
        }
      </p>
    }
  </hgroup>
}

view TrialCard(trial: Trial) {
  weighting = trial.weighting

  <li class="panel trial">
    <header>
      <h2>{weighting.name}</h2>
      <div class="row">
        if workbook.is_using(weighting) {
          <span class="badge primary">"In use"</span>
        } else {
          <button
            class="small"
            aria-label="Use {weighting.name}"
            on.click={commands.use_weighting(weighting)}
          >
            "Use"
          </button>
        }
        <button
          class="ghost icon small"
          aria-label="Remove {weighting.name}"
          data-tip="Remove"
          on.click={commands.remove_weighting(weighting)}
        >
          <Icon name={icons.trash_2}/>
        </button>
      </div>
    </header>
    <dl>
      for at, fleet in workbook.fleets {
        <div class="fleet-{show.color_of(at)}">
          <dt class="swatched">{fleet.name}</dt>
          <dd class="weight">"×{trial.weights[at]}"</dd>
          <dd class="days">"waits {show.estimate(trial.outcomes[at].days_after)} days"</dd>
        </div>
      }
    </dl>
    <small class="muted">
      "{trial.plan.purchases.size.with_noun("spare")} for {show.dollars(trial.plan.spent)}"
      if trial.plan.delivery > 0 { ", including delivery" }
    </small>
  </li>
}
