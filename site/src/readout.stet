// A card on the chart, about the spare that's pointed at or else the one that's next in line.
import ./curve { Step }
import ./planning
import ./show
import ./workbook

pub view Readout(pointed: Step?) {
  <div class="readout">
    if pointed is some(step) {
      <Spare step={step} title={title_of(step)}/>
      <p>
        "{show.dollars(step.purchase.spent)} in all leaves {show.estimate(curve.total(step.days))} days of waiting."
      </p>
    } else if planning.next_in_line is some(step) {
      <Spare step={step} title="Next in line"/>
      <p>"It joins the list at a budget of {show.dollars(step.purchase.spent)}."</p>
    } else if not planning.plan.purchases.is_empty() {
      <small>"The end of the curve"</small>
      <p>
        "More money would buy nothing that helps{if workbook.has_limits { ", within your limits" } else { "" }}."
      </p>
    }
  </div>
}

// Past the budget, the curve has units that money left over has bought already.
fn title_of(step: Step) -> Text {
  at = planning.plan.position_of(step.purchase) else return "Past the budget"
  place = "Spare {at + 1} on the list"
  if step.purchase.spent <= workbook.budget { place } else { "{place}, as a top-up" }
}

view Spare(step: Step, title: Str) {
  purchase = step.purchase
  forecast = planning.forecasts[purchase.part]

  <small>{title}</small>
  <strong>
    {forecast.part.name}
    if purchase.is_required {
      " "
      <span class="badge primary">"Required"</span>
    }
  </strong>
  <p>
    "Going from {purchase.held} to {purchase.held + 1} in stock costs {show.dollars(purchase.price)} and prevents {show.estimate(forecast.days_prevented(purchase.held))} days a year."
  </p>
}
