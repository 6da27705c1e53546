// The shopping list, with a row for each part that's bought.
import fields
import icons { Icon }
import extra/data_table
import ./curve
import ./money { Usd }
import ./planning
import ./show
import ./table_footer { TableFooter }
import ./transfers
import ./unit_list { UnitList }
import ./workbook

// The days are each year's waiting for this part.
data Line {
  part: Size,
  name: Text,
  owned: Int,
  quantity: Int,
  price: Usd,
  cost: Usd,
  days_before: F64,
  days_after: F64,
}

Line is fields.Fields

live lines = planning.plan.parts_bought().map(part => {
  (forecast, quantity) = (planning.forecasts[part], planning.plan.quantities[part])
  Line {
    part,
    name: forecast.part.name,
    owned: forecast.part.owned,
    quantity,
    price: forecast.part.price,
    cost: forecast.part.price * quantity,
    days_before: forecast.days_waiting(forecast.part.owned),
    days_after: forecast.days_waiting(forecast.part.owned + quantity),
  }
})

pub view ShoppingList() {
  var is_by_unit = false

  <section class="panel" id="shopping-list">
    <header>
      <h2>"Shopping list"</h2>
      <div class="row">
        <div class="segmented" role="group" aria-label="How to show the list">
          <button aria-pressed={not @is_by_unit} on.click={@is_by_unit = false}>"By part"</button>
          <button aria-pressed={@is_by_unit} on.click={@is_by_unit = true}>"Unit by unit"</button>
        </div>
        <button
          disabled={planning.plan.purchases.is_empty()}
          on.click={transfers.download_order("shopping-list.csv", planning.plan.quantities)}
        >
          <Icon name={icons.download}/>
          "Download the list"
        </button>
      </div>
    </header>
    <Delivery/>
    if @is_by_unit {
      <UnitList/>
    } else {
      <Lines/>
      <LeftOut/>
    }
  </section>
}

// This goes above the table, which may run to several pages.
view Delivery() {
  plan = planning.plan

  if plan.delivery == 0 { return }

  <p class="delivery">
    <strong>"Delivery charge: {show.dollars(plan.delivery)}. "</strong>
    "With {show.dollars(plan.spent - plan.delivery)} of spares, the order comes to {show.dollars(plan.spent)}."
  </p>
}

view Lines() {
  live columns = [
    data_table.column("name", "Part"),
    data_table.column("owned", "Owned", cell_class: "wide-only"),
    data_table.column("quantity", "Buy"),
    data_table.column("price", "Each", cell_class: "wide-only"),
    data_table.column("cost", "Cost", cell_class: "card-top"),
    data_table.column("days_after", "Days waiting a year"),
  ]
  live table = data_table.table(@lines, line => "{line.part}", @columns)

  <data_table.Table table={@table} label="Shopping list" empty="There's nothing to buy.">
    view cell(line, field) {
      match field {
        "quantity" => <strong>{line.quantity.with_commas()}</strong>
        "price" => "{show.dollars(line.price)}"
        "cost" => "{show.dollars(line.cost)}"
        "days_after" => {
          <span class="muted">"{show.estimate(line.days_before)} → "</span>
          {show.estimate(line.days_after)}
        }
        else => "{@table.cell_text(line, field)}"
      }
    }
  </data_table.Table>
  <TableFooter table={@table}/>
}

// This accounts for the waiting that's in the headline but not in the table.
view LeftOut() {
  others = planning.plan.parts_left_out()
    .map(part => planning.forecasts[part])
    .filter(other => other.part.has_fleet(workbook.fleets))

  if others.is_empty() { return }

  days = curve.total(others.map(other => other.days_waiting(other.part.owned)))
  names = show.parts(others.map(other => other.part.name), last_gap: ", ")

  <small class="muted left-out">
    "Not on the list: {names}. That accounts for {show.estimate(days)} days of waiting a year."
  </small>
}
