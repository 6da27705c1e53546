// The shopping list as it was built, with a row for each unit.
import fields
import extra/data_table
import ./curve { Step }
import ./forecast
import ./money { Usd }
import ./planning
import ./show
import ./table_footer { TableFooter }

// `value` is the weighted days that the unit prevents for each $1,000, by which it was chosen.
data Unit {
  number: Int,
  name: Text,
  held: Int,
  price: Usd,
  days: F64,
  value: F64,
  spent: Usd,
  is_required: Bool,
}

Unit is fields.Fields

fn unit_for(step: Step) -> Unit {
  purchase = step.purchase
  part_forecast = planning.forecasts[purchase.part]
  Unit {
    number: step.number,
    name: part_forecast.part.name,
    held: purchase.held,
    price: purchase.price,
    days: part_forecast.days_prevented(purchase.held),
    value: forecast.in_days(purchase.saving) * 1000.0 / F64(purchase.price),
    spent: purchase.spent,
    is_required: purchase.is_required,
  }
}

fn columns() -> List<data_table.Column> {
  [
    data_table.column("name", "Spare", sortable: false),
    data_table.column("held", "Stock", sortable: false),
    data_table.column("price", "Price", sortable: false),
    data_table.column("days", "Days prevented", sortable: false),
    data_table.column("value", "Weighted days per $1,000", sortable: false),
    data_table.column("spent", "Spent so far", sortable: false),
  ]
}

pub view UnitList() {
  live units = planning.bought.steps.map(step => unit_for(step))
  live table = data_table.table(@units, unit => "{unit.number}", columns())

  // From this number on, the list is spending what's left after a better buy didn't fit.
  live first_top_up = planning.next_in_line?.number else @units.size + 1

  <data_table.Table table={@table} label="Shopping list" empty="There's nothing to buy.">
    view cell(unit, field) {
      match field {
        "name" => {
          <span class="muted">"{unit.number}. "</span>
          "{unit.name} "
          if unit.is_required {
            <span class="badge primary">"Required"</span>
            " "
          }
          if unit.number >= @first_top_up { <span class="badge">"Top-up"</span> }
        }
        "held" => "{unit.held} → {unit.held + 1}"
        "price" => "{show.dollars(unit.price)}"
        "days" => "{show.estimate(unit.days)}"
        "value" => <strong>{show.estimate(unit.value)}</strong>
        else => "{show.dollars(unit.spent)}"
      }
    }
  </data_table.Table>
  <TableFooter table={@table}/>
  if planning.plan.delivery > 0 {
    <small class="muted">
      "“Spent so far” includes the delivery charge from the first spare on."
    </small>
  }
  if @units.any(unit => unit.is_required) {
    <small class="muted">"A required unit brings its part up to the minimum that you set."</small>
  }
  if @first_top_up <= @units.size {
    <small class="muted">"A top-up uses money that was left when a better buy didn't fit."</small>
  }
}
