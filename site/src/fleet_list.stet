import icons { Icon }
import ./airline { Fleet }
import ./commands
import ./fleet_dialog { FleetDialog }
import ./forms { FormState, OpenForm }
import ./row_buttons { RowButtons }
import ./show
import ./workbook

pub view FleetList() {
  var open_form: FormState<Fleet> = :closed

  <section class="panel">
    <header>
      <h2>"Fleets"</h2>
      <button class.primary={workbook.fleets.is_empty()} on.click={@open_form = :adding}>
        <Icon name={icons.plus}/>
        "Add a fleet"
      </button>
    </header>
    if workbook.fleets.is_empty() {
      <p class="muted">
        "Start with a fleet, which is a group of aircraft that use the same parts."
      </p>
    }
    <ul class="fleets" tabindex="-1">
      for at, fleet in workbook.fleets {
        <FleetCard fleet={fleet} color={show.color_of(at)} on.edit={@open_form = :editing(fleet)}/>
      }
    </ul>
    <OpenForm state={@open_form}>
      view form_for(opened) {
        <FleetDialog
          fleet={opened.map(it => workbook.latest_fleet(it))}
          on.close={@open_form = :closed}
        />
      }
    </OpenForm>
  </section>
}

view FleetCard(fleet: Fleet, color: Int, on.edit) {
  parts = workbook.parts.count(part => part.fleets.has(fleet.id))

  <li class="fleet-{color}">
    <strong class="swatched">{fleet.name}</strong>
    <RowButtons name={fleet.name} on.edit={on.edit()} on.remove={commands.remove_fleet(fleet)}/>
    <small>
      "{fleet.aircraft.with_commas()} aircraft × {fleet.hours.with_noun("hour")} a year · {parts.with_noun("part")}"
    </small>
  </li>
}
