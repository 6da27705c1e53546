import ./better_list { BetterList }
import ./commands
import ./planning
import ./show
import ./workbook

// Offers the better list, if there is one.
pub view BetterOffer() {
  // This is in the view so that it's only worked out while Plan is showing.
  live better = if planning.next_in_line is some(next) {
    BetterList.find(
      planning.forecasts, workbook.weights, workbook.budget, workbook.charge, planning.plan,
      next.purchase,
    )
  } else {
    none
  }

  offer = @better else return
  part = workbook.parts[offer.part]
  minimum = show.limit(offer.limits.minimum)

  <div class="alert primary offer">
    <p>
      <strong>"There's a better list. "</strong>
      "With a minimum of {minimum} for {part.name}, it leaves {show.estimate(planning.days_left_by(offer.plan))} days a year, against {show.estimate(planning.days_left_by(planning.plan))} now."
    </p>
    // The key keeps a press that began on one offer from taking the next.
    <button
      class="primary small"
      key="{part.id} {minimum} {workbook.budget} {workbook.charge}"
      on.click={commands.take_offer(part, offer.limits)}
    >
      "Set that minimum"
    </button>
  </div>
}
