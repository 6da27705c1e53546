import test_tabs { css }
import ./airline { Airline, Part }
import ./pages { open_with }
import ./samples

with test_tabs

// The budget buys one of each, so every table has 30 rows.
fn thirty_parts() -> Airline {
  var many = Airline { ..samples.with_weightings([[1, 1], [5, 1]]), parts: [], budget: 15_000 }
  for n in 0..30 {
    many.put_part(Part { ..samples.valve(), id: airline.unsaved, name: "Valve {n}" })
  }

  many
}

test "a long table keeps its rows per page in reach, whichever is chosen" {
  set_time_limit(120s)
  tab = open_with(thirty_parts())
  tab.click(each("By part", "Unit by unit", "Compare", "Fleets and parts"))
  for size in [50, 10, 100, 25] {
    tab.type("Rows per page", "{size}")
    expect tab.count(css("tbody tr:not([aria-hidden])")) == min(size, 30)
    expect tab.is_visible("Rows per page") and tab.is_focused("Rows per page")
  }
}

test "a short table has no footer" { expect not open_with().is_visible("Rows per page") }
