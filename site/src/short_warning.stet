import ./minimums { Shortfall }
import ./planning
import ./show
import ./workbook

// Warns if the budget can't meet every minimum, which is the same under any weights. It names the
// parts in `shortfalls`.
pub view ShortWarning(shortfalls: [Shortfall] = []) {
  if planning.required_cost <= workbook.budget { return }

  names = shortfalls.map(it => "{workbook.parts[it.part].name} is {it.units.with_commas()} short.")

  <div class="alert warning short-warning" role="status">
    <p>
      <strong>"The budget doesn't cover your minimums, so nothing else is bought. "</strong>
      "A budget of {show.dollars(planning.required_cost)} would meet every minimum."
      if workbook.charge > 0 {
        " That includes the {show.dollars(workbook.charge)} delivery charge."
      }
    </p>
    if not names.is_empty() { <p class="names" tabindex="0">{names.join(" ")}</p> }
  </div>
}
