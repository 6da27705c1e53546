// The main screen, where the buyer sets her budget and sees what it buys.
import ./better_offer { BetterOffer }
import ./budget_field { BudgetField, ChargeField }
import ./chart { Chart }
import ./forecast
import ./guidance { ExampleNote }
import ./importance { Division, Importance }
import ./limit_list { LimitList }
import ./money { Usd }
import ./no_fleet { NoFleetWarning }
import ./plan { Plan }
import ./planning
import ./shopping_list { ShoppingList }
import ./short_warning { ShortWarning }
import ./show
import ./weighting_picker { WeightingPicker }
import ./workbook

pub view PlanScreen() {
  if workbook.is_example { <ExampleNote/> }
  <div class="plan">
    <aside class="panel controls">
      <div class="stack"><BudgetField/><Division/></div>
      <ChargeField/>
      <Importance/>
      <WeightingPicker/>
    </aside>
    <section class="panel curve" tabindex="-1">
      <Headline/>
      <NoFleetWarning/>
      if not workbook.no_part_has_fleet { <Chart/> }
      // With no handler here, a browser would give a tap to the nearest of the chart's controls.
      <div class="advice" role="presentation" on.click={}>
        <ShortWarning shortfalls={planning.shortfalls}/><BetterOffer/>
      </div>
    </section>
    <LimitList/>
    <ShoppingList/>
  </div>
}

view Headline() {
  plan = planning.plan
  before = forecast.in_days(planning.forecasts.sum(it => it.waiting_after(0)))
  after = planning.days_left_by(plan)

  <hgroup class="headline">
    if plan.purchases.is_empty() {
      <h2>"Nothing is bought"</h2>
      <p>{why_nothing()}</p>
    } else {
      <h2>
        "{show.dollars(plan.spent)} buys {plan.purchases.size.with_noun("spare")} and cuts waiting by "
        <em>{show.percent(before - after, before)}</em>
      </h2>
      <p>
        "From {show.estimate(before)} days a year to {show.estimate(after)}, with {show.dollars(workbook.budget - plan.spent)} left over."
        if plan.delivery > 0 {
          " The cost includes the {show.dollars(plan.delivery)} delivery charge."
        }
      </p>
    }
    if workbook.has_limits and not workbook.no_part_has_fleet { <WithNoLimits/> }
  </hgroup>
}

view WithNoLimits() {
  live list = Plan.without_stock_limits(
    planning.forecasts, workbook.weights, workbook.budget, workbook.charge,
  )

  <p>
    "With no limits, the same budget and weights would leave {show.estimate(planning.days_left_by(@list))} days a year."
  </p>
}

fn why_nothing() -> Text {
  if workbook.no_part_has_fleet {
    return "No part has a fleet. Edit each one, and tick the fleets that use it."
  }

  if planning.shortfalls.map(it => workbook.parts[it.part].price).min() is some(price) {
    return "The cheapest spare that's required costs {price_alone(price)}."
  }

  within_limits = if workbook.has_limits { "within your limits " } else { "" }
  cheapest = planning.without_budget.steps.map(step => step.purchase.price).min()
  if cheapest is some(price) {
    return "The cheapest spare {within_limits}that would help costs {price_alone(price)}."
  }

  if workbook.weights.all(weight => weight == 0) {
    return "Give at least one fleet a weight above 0."
  }

  "No spare {within_limits}would prevent even a minute of waiting a year, among the fleets that have any weight."
}

// What a spare would cost if it were the whole order.
fn price_alone(price: Usd) -> Text {
  if workbook.charge == 0 { return show.dollars(price) }
  "{show.dollars(price)}, or {show.dollars(price + workbook.charge)} with the delivery charge"
}
