// The parts that no fleet uses, which every list and figure passes over.
import ./airline { Part }
import ./show
import ./workbook

live names = workbook.parts.filter(part => not part.has_fleet(workbook.fleets)).map(it => it.name)

pub view NoFleetWarning() {
  if @names.is_empty() { return }

  <p class="alert warning no-fleet-warning" role="status">
    <strong>
      "{show.parts(@names)} {if @names.size == 1 { "has" } else { "have" }} no fleet. "
    </strong>
    "Such parts are never bought, and their waiting isn't counted."
  </p>
}

pub view NoFleetBadge(part: Part) {
  if not part.has_fleet(workbook.fleets) { <span class="badge warning">"No fleet uses it"</span> }
}
