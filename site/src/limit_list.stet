// The parts that have a minimum or a maximum stock, and a way to give any part one.
import fields
import text_search
import extra/data_table
import widgets/combobox
import ./airline { Part }
import ./commands
import ./limits_dialog
import ./no_fleet { NoFleetBadge }
import ./planning
import ./row_buttons { RowButtons }
import ./show
import ./table_footer { TableFooter }
import ./workbook

// `quantity` is what the list buys.
data Row { part: Part, quantity: Int }
Row is fields.Fields

live rows = List
  .filled_by(workbook.parts.size, at => Row {
    part: workbook.parts[at],
    quantity: planning.plan.quantities[at],
  })
  .filter(row => row.part.has_limit())

fn columns() -> List<data_table.Column> {
  [
    data_table.column("part.name", "Part"),
    data_table.column("part.owned", "Owned"),
    data_table.column("quantity", "Buy"),
    data_table.column("part.minimum", "Minimum"),
    data_table.column("part.maximum", "Maximum"),
    data_table.actions_column("Actions", width: 84),
  ]
}

pub view LimitList() {
  <section class="panel" id="limits" tabindex="-1">
    <header>
      <hgroup>
        <h2>"Stock limits"</h2>
        <p>"Overrule the list with a minimum or a maximum stock."</p>
      </hgroup>
      <PartPicker on.pick={limits_dialog.open(value)}/>
    </header>
    if workbook.has_limits { <Rows on.edit={limits_dialog.open(value)}/> }
  </section>
}

view PartPicker(on.pick: Part) {
  var typed = ""

  <combobox.Combobox
    aria-label="Part to set limits for"
    placeholder="Set limits for a part…"
    mode={:auto_highlight}
    no_options="No part has that name."
    text={@typed}
    options={workbook.parts.filter(part => text_search.contains(part.name, @typed))}
    on.input={@typed = value}
    on.pick={
      @typed = ""
      on.pick(value)
    }
  >
    view row(part) { {part.name} }
  </combobox.Combobox>
}

view Rows(on.edit: Part) {
  live table = data_table.table(@rows, row => "{row.part.id}", columns())

  <data_table.Table table={@table} label="Stock limits">
    view cell(row, field) {
      part = row.part
      match field {
        "part.name" => {
          "{part.name} "
          <NoFleetBadge part={part}/>
        }
        "part.minimum" => <strong>{show.limit(part.minimum)}</strong>
        "part.maximum" => <strong>{show.limit(part.maximum)}</strong>
        "actions" => <RowButtons
          name="the limits for {part.name}"
          removal={:clear}
          on.edit={on.edit(part)}
          on.remove={commands.clear_limits(part)}
        />
        else => "{@table.cell_text(row, field)}"
      }
    }
  </data_table.Table>
  <TableFooter table={@table}/>
}
