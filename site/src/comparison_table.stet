// How many of each part each saved weighting buys.
import icons { Icon }
import extra/data_table
import ./agreement { Verdict }
import ./comparison { Comparison, Row, Trial }
import ./money { Usd }
import ./show
import ./table_footer { TableFooter }
import ./transfers

fn field_of(trial: Trial) -> Text { "weighting-{trial.weighting.id}" }

fn columns_for(trials: [Trial]) -> List<data_table.Column> {
  var columns: List<data_table.Column> = [
    data_table.column("name", "Part"),
    data_table.column("verdict", "Bought", cell_class: "card-top"),
  ]
  for trial in trials {
    columns.push(
      data_table.column(field_of(trial), trial.weighting.name, numeric: true, has_data: false)
    )
  }

  columns + [
    data_table.column("agreed", "Safe to order"),
    data_table.column("agreed_cost", "Cost"),
    data_table.column("bar", "Agreed and disputed money", cell_class: "wide-only", has_data: false),
  ]
}

pub view ComparisonTable(comparison: Comparison) {
  live table =
    data_table.table(comparison.rows, row => "{row.part}", columns_for(comparison.trials))
  live widest = comparison.rows.map(row => row.highest_cost).max() else 0

  <section class="panel" id="comparison">
    <header>
      <h2>"Units that each weighting buys"</h2>
      <button
        disabled={comparison.agreed_units() == 0}
        on.click={transfers.download_order("safe-order.csv", comparison.agreed_quantities())}
      >
        <Icon name={icons.download}/>
        "Download the safe order"
      </button>
    </header>
    <data_table.Table
      table={@table}
      label="Units that each weighting buys"
      empty="There are no parts yet."
    >
      view cell(row, field) {
        match field {
          "name" => "{row.name}"
          "verdict" => <VerdictBadge verdict={row.verdict}/>
          "agreed" => <strong>{row.agreed.with_commas()}</strong>
          "agreed_cost" => "{show.dollars(row.agreed_cost)}"
          "bar" => <MoneyBar row={row} widest={@widest}/>
          else => {
            at = comparison.trials.find_where(trial => field_of(trial) == field) else return
            quantity = row.quantities.get(at) else return
            <span class="quantity" class.is-extra={quantity > row.agreed}>
              {quantity.with_commas()}
            </span>
          }
        }
      }
    </data_table.Table>
    <TableFooter table={@table}/>
    if comparison.delivery > 0 {
      <small class="muted">
        "With the {show.dollars(comparison.delivery)} delivery charge, the safe order comes to {show.dollars(comparison.agreed_cost())}."
      </small>
    }
    <small class="muted">"A shaded quantity is more than some other weighting buys."</small>
  </section>
}

view VerdictBadge(verdict: Verdict) {
  match verdict {
    :always => <span class="badge success">"Under all"</span>
    :sometimes => <span class="badge warning">"Under some"</span>
    :not_at_all => <span class="badge">"Under none"</span>
  }
}

view MoneyBar(row: Row, widest: Usd) {
  if row.highest_cost == 0 { return }

  disputed = row.highest_cost - row.agreed_cost

  <div class="money">
    <div class="money-bar" aria-hidden="true">
      <div
        class="agreed"
        style.width="{(100.0 * F64(row.agreed_cost) / F64(widest)).round_to(1)}%"
      ></div>
      <div
        class="disputed"
        style.width="{(100.0 * F64(disputed) / F64(widest)).round_to(1)}%"
      ></div>
    </div>
    if disputed > 0 {
      <small class="muted">"{show.dollars(disputed)} disputed"</small>
    }
  </div>
}
