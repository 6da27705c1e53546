// The parts that no fleet uses, which every list and figure passes over.
import ./show
import ./workbook

live names = workbook.parts.filter(part => not part.has_fleet(workbook.fleets)).map(it => it.name)

pub view NoFleetWarning() {
  if @names.is_empty() { return }

  parts = if @names.size <= show.most_names { show.list(@names) } else { "{@names.size} parts" }

  <p class="alert warning no-fleet-warning" role="status">
    <strong>"{parts} {if @names.size == 1 { "has" } else { "have" }} no fleet. "</strong>
    "Such parts are never bought, and their waiting isn't counted."
  </p>
}
