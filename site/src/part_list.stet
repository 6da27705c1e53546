import fields
import icons { Icon }
import extra/data_table
import ./airline { Part }
import ./commands
import ./forecast { Forecast }
import ./forms { FormState, OpenForm }
import ./no_fleet { NoFleetBadge }
import ./part_dialog { PartDialog }
import ./planning
import ./row_buttons { RowButtons }
import ./show
import ./table_footer { TableFooter }
import ./workbook

// `days` is the waiting a year with just the stock that's owned.
data Row { part: Part, fleet_names: Text, in_repair: F64, days: F64 }
Row is fields.Fields

fn row_for(forecast: Forecast) -> Row {
  part = forecast.part
  Row {
    part,
    fleet_names: part.fleet_names(workbook.fleets).join(", "),
    in_repair: part.in_repair(workbook.fleets),
    days: forecast.days_waiting(part.owned),
  }
}

fn columns(has_limits: Bool) -> List<data_table.Column> {
  var shown: List<data_table.Column> = [
    data_table.column("part.name", "Part"),
    data_table.column("fleet_names", "Fleets", cell_class: "wrap"),
    data_table.column("part.price", "Price"),
    data_table.column("part.failure_rate", "Failures per 1,000 h"),
    data_table.column("part.repair_days", "Days to repair"),
    data_table.column("part.owned", "Owned"),
  ]
  if has_limits {
    shown.push(data_table.column("part.minimum", "Min"))
    shown.push(data_table.column("part.maximum", "Max"))
  }

  shown + [
    data_table.column("in_repair", "Usually in repair", searchable: false),
    data_table.column("days", "Days waiting now", searchable: false),
    data_table.actions_column("Actions", width: 84),
  ]
}

pub view PartList() {
  var open_form: FormState<Part> = :closed
  live table = data_table.table(
    planning.forecasts.map(it => row_for(it)),
    row => "{row.part.id}",
    columns(workbook.has_limits),
  )

  <section class="panel" class.has-limits={workbook.has_limits} id="parts" tabindex="-1">
    <header>
      <h2>"Parts"</h2>
      <div class="row">
        <data_table.Search table={@table} label="Search parts"/>
        <button
          class="primary"
          disabled={workbook.fleets.is_empty()}
          on.click={@open_form = :adding}
        >
          <Icon name={icons.plus}/>
          "Add a part"
        </button>
      </div>
    </header>
    <data_table.Table table={@table} label="Parts" empty="There are no parts yet.">
      view cell(row, field) {
        part = row.part
        match field {
          "fleet_names" => <FleetNames part={part}/>
          "part.price" => "{show.dollars(part.price)}"
          "part.failure_rate" => "{show.rate(part.failure_rate)}"
          "part.minimum" => "{show.limit(part.minimum)}"
          "part.maximum" => "{show.limit(part.maximum)}"
          "in_repair" => "{show.estimate(row.in_repair)}"
          "days" => "{show.estimate(row.days)}"
          "actions" => <RowButtons
            name={part.name}
            on.edit={@open_form = :editing(part)}
            on.remove={commands.remove_part(part)}
          />
          else => "{@table.cell_text(row, field)}"
        }
      }
    </data_table.Table>
    <TableFooter table={@table}/>
    <OpenForm state={@open_form}>
      view form_for(opened) {
        <PartDialog
          part={opened.map(it => workbook.latest_part(it))}
          on.close={@open_form = :closed}
        />
      }
    </OpenForm>
  </section>
}

view FleetNames(part: Part) {
  <span class="fleet-names">
    for at, fleet in workbook.fleets {
      if part.fleets.has(fleet.id) {
        <span class="swatched fleet-{show.color_of(at)}">"{fleet.name} "</span>
      }
    }
    <NoFleetBadge part={part}/>
  </span>
}
