// The shopping list, with a row for each part that's bought.
import fields
import extra/data_table
import ./money { Usd }
import ./planning
import ./show

// The days are each year's waiting for this part.
data Line {
  part: Size,
  name: Text,
  owned: Int,
  quantity: Int,
  price: Usd,
  cost: Usd,
  days_before: F64,
  days_after: F64,
}

Line is fields.Fields

live lines = planning.plan.parts_bought().map(part => {
  (forecast, quantity) = (planning.forecasts[part], planning.plan.quantities[part])
  Line {
    part,
    name: forecast.part.name,
    owned: forecast.part.owned,
    quantity,
    price: forecast.part.price,
    cost: forecast.part.price * quantity,
    days_before: forecast.days_waiting(forecast.part.owned),
    days_after: forecast.days_waiting(forecast.part.owned + quantity),
  }
})

pub view ShoppingList() {
  live columns = [
    data_table.column("name", "Part"),
    data_table.column("owned", "Owned"),
    data_table.column("quantity", "Buy"),
    data_table.column("price", "Each"),
    data_table.column("cost", "Cost"),
    data_table.column("days_after", "Days waiting a year"),
  ]
  live table = data_table.table(@lines, line => "{line.part}", @columns)

  <section class="panel" id="shopping-list">
    <header><h2>"Shopping list"</h2></header>
    <data_table.Table table={@table} label="Shopping list" empty="There's nothing to buy.">
      view cell(line, field) {
        match field {
          "quantity" => <strong>{line.quantity.with_commas()}</strong>
          "price" => "{show.dollars(line.price)}"
          "cost" => "{show.dollars(line.cost)}"
          "days_after" => {
            <span class="muted">"{show.estimate(line.days_before)} → "</span>
            {show.estimate(line.days_after)}
          }
          else => "{@table.cell_text(line, field)}"
        }
      }
    </data_table.Table>
    if @table.page_count > 1 { <data_table.Footer table={@table}/> }
  </section>
}
