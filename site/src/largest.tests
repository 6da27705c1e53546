import json
import test_tabs { css }
import ./airline { Airline, Fleet, Part }
import ./importing { Import }
import ./money { Usd }
import ./pages { import_sheet, open_fleets_and_parts, open_with, saved }
import ./poisson
import ./samples { header }
import ./sheets
import ./show

with test_tabs

// The most fleets and parts that the page takes, with nearly 10,000 units in repair.
fn largest_airline() -> Airline {
  var largest = Airline { budget: 400_000_000 }
  for n in 0..airline.max_fleets {
    largest.save_fleet(Fleet { name: "Fleet {n}", aircraft: 40, hours: 3000 })
  }

  for n in 0..airline.max_parts {
    largest.put_part(Part {
      name: "Part {n}",
      price: money.Price(Usd.units(5000 + n * 7919 % 500 * 20_000)),
      failure_rate: 0.5,
      repair_days: airline.RepairDays(20 + n % 40),
      fleets: [1 + n % 24, 1 + (n + 5) % 24, 1 + (n + 11) % 24],
    })
  }

  largest
}

// The expected figures are from a separate program, which used floats and a heap.
test "the largest airline gets the right list" {
  set_time_limit(5m)
  tab = open_with(largest_airline())
  expect tab.texts(css(".headline > *")) == [
    "$400,000,000 buys 9,404 spares and cuts waiting by 85%",
    "From 3,519,000 days a year to 523,382, with $0 left over.",
  ]
}

test "the highest figures that can be entered don't overflow" {
  set_time_limit(5m)
  var extreme = Airline { budget: 10_000_000_000 }
  for n in 1..=airline.max_fleets {
    extreme.save_fleet(Fleet { name: "Fleet {n}", aircraft: 2000, hours: 8760 })
    extreme.weights.by_fleet[n] = airline.max_weight
  }

  // This has 8,640 units in repair, which is far more than the largest budget can cover.
  everyone = extreme.fleets.map(fleet => fleet.id)
  extreme.put_part(Part {
    name: "Engine",
    price: 100_000_000,
    failure_rate: 0.5,
    repair_days: 15,
    fleets: everyone,
  })

  tab = open_with(extreme)
  expect tab.texts(css(".headline > *")) == [
    "$10,000,000,000 buys 100 spares and cuts waiting by 1%",
    "From 3,153,600 days a year to 3,117,100, with $0 left over.",
  ]
  expect tab.is_visible("It joins the list at a budget of $10,100,000,000.")

  extreme.parts[0].minimum = airline.max_minimums
  expect open_with(extreme).has_text(css(".short-warning"), "A budget of $1,000,000,000,000 would")
}

// Spreading the units in repair evenly makes the longest list. If it cost more than the ample
// funds, the curve past the budget would end early.
test "the ample funds cover every useful or required spare, at the highest price and charge" {
  mean = F64(airline.max_in_repair) / F64(airline.max_parts)
  most_spares = airline.max_parts * poisson.divide_year(mean).size + airline.max_minimums
  dearest: Usd = 100_000_000
  expect dearest * most_spares + 1_000_000 <= money.ample_funds
  expect money.Price.of(dearest + 0.01) is none and money.Charge.of(1_000_000.01) is none
}

test "the largest airline's parts are imported as a spreadsheet writes them" {
  set_time_limit(5m)
  largest = largest_airline()
  var sheet = Text(header)
  for part in largest.parts {
    fleets = part.fleet_names(largest.fleets).join("; ")
    sheet.add("{part.name},\"{show.dollars(part.price)}\",0.49996,{part.repair_days},0,{fleets}\n")
  }

  expect Import.read(sheet, largest).parts == largest.parts
}

// Every part has both limits, and the minimums add up to 10,000.
fn largest_with_limits() -> Airline {
  var largest = Airline { ..largest_airline(), budget: 600_000_000 }
  for edit part in largest.parts { (part.minimum, part.maximum) = (20, 30) }
  largest
}

// These figures are from a separate program too.
test "the largest airline gets the right list with the most limits" {
  set_time_limit(5m)
  tab = open_with(largest_with_limits())
  expect tab.texts(css(".headline > *")) == [
    "$599,999,400 buys 12,304 spares and cuts waiting by 98%",
    "From 3,519,000 days a year to 81,754, with $600 left over.",
    "With no limits, the same budget and weights would leave 50,393 days a year.",
  ]

  pages.enter(tab, "Budget", "0")
  expect tab.has_text(css(".short-warning"), "A budget of $499,500,000 would meet every minimum.")
  expect tab.has_text(css(".short-warning"), "Part 499 is 20 short.")
}

test "the most limits read back as they were exported" {
  set_time_limit(5m)
  largest = largest_with_limits()
  expect Import.read(sheets.write_parts(largest.parts, largest.fleets), largest_airline()).parts
    == largest.parts
}

// The spares get the $400,000,000 that they did with no charge.
test "the largest airline pays the highest delivery charge once" {
  set_time_limit(5m)
  var largest = Airline { ..largest_airline(), budget: 401_000_000 }
  largest.save_weighting("Even")
  tab = open_with(largest)
  pages.enter(tab, "Delivery charge", "1m")
  expect tab.texts(css(".headline > *")) == [
    "$401,000,000 buys 9,404 spares and cuts waiting by 85%",
    "From 3,519,000 days a year to 523,382, with $0 left over. The cost includes the $1,000,000 delivery charge.",
  ]

  tab.click("Compare")
  tab.click("Download the safe order")
  costs = pages.last_download(tab).lines()[1..].map(line => Usd.read(line.cut_last(',').1 else ""))
  expect costs.last() == some(some(1_000_000)) and costs.sum(cost => cost else 0) == 401_000_000
}

test "the largest backup gets the same list under its new ids, and 500 parts can lose their fleets" {
  set_time_limit(5m)
  tab = open_fleets_and_parts()
  pages.choose_file(tab, "Open a backup", json.encode(largest_airline()))
  tab.click("Go on")
  tab.click("Plan")
  expect tab.is_visible("From 3,519,000 days a year to 523,382, with $0 left over.")

  var grounded = largest_airline()
  for edit part in grounded.parts { part.fleets.clear() }
  expect open_with(grounded).has_text(css(".no-fleet-warning"), "500 parts have no fleet.")
}

test "the largest sheet can have a thousand other columns" {
  set_time_limit(5m)
  largest = largest_with_limits()
  lines = sheets.write_parts(largest.parts, largest.fleets).lines().map(line => Text(line))
  extras = List.filled_by(1005, n => ",c{n}").join("")
  sheet =
    [lines[0].replace(" stock", "") + extras] + lines[1..].map(line => line + ",x".repeat(1005))
  tab = open_fleets_and_parts(largest_airline())
  import_sheet(tab, sheet.join("\n"))
  expect tab.is_visible(
    "Added 0 parts and updated 500. The columns “c0”, “c1”, “c2”, “c3”, “c4” and 1,000 more were ignored."
  )
  expect saved(tab).parts == largest.parts
}
