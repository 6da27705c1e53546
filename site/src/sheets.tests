import ./airline { FailureRate, Name, RepairDays, Stock }
import ./importing { Import }
import ./money { Price }
import ./samples { small_airline, valve }
import ./sketches { LimitsSketch, Sketch }

test "parts read back as they were written" {
  var current = small_airline()
  current.parts[0].name = each("Generator", "=1+1", `Pump, "big"`, "007", "'007", "Démarreur")
  expect Import.read(write_parts(current.parts, current.fleets), current).parts == current.parts
}

test "any figures and fleets read back as they were written" (
  sketch: Sketch,
  price: Price,
  failure_rate: FailureRate,
  repair_days: RepairDays,
  owned: Stock,
  limits: LimitsSketch,
) {
  var current = sketch.drawn_with(limits)
  current.parts[1] = Part { ..current.parts[1], price, failure_rate, repair_days, owned }
  expect Import.read(write_parts(current.parts, current.fleets), current).parts == current.parts
}

test "an order has a row for each part that's bought" {
  expect write_order(small_airline().parts, [0, 8, 2], 0).lines()[1..]
    == ["Valve,8,500.00,4000.00", "Propeller,2,3000.00,6000.00"]
}

test "an order ends with its delivery charge, unless it's empty" {
  expect write_order(small_airline().parts, [0, 8, 2], 1_000_000).lines()[1..]
    == ["Valve,8,500.00,4000.00", "Propeller,2,3000.00,6000.00", "Delivery charge,,,1000000.00"]
  expect write_order(small_airline().parts, [0, 0, 0], 750.50).lines().size == 1
}

test "an order's headings match its cells, and a name can't run as a formula" {
  parts = [Part { ..valve(), name: "=1+1", price: 0.05 }, Part { ..valve(), name: `Pump, "big"` }]
  text = write_order(parts, [3, 1200], 0).strip_prefix(byte_order_mark) else panic("it has no mark")
  expect csv.rows(text, ',') == [
    ["part", "quantity", "price", "cost"],
    ["'=1+1", "3", "0.05", "0.15"],
    [`Pump, "big"`, "1200", "500.00", "600000.00"],
  ]
}

// A spreadsheet would make 7, 100000 and the 4th of March of these, unless they're marked as text.
test "a name that looks like a number is written so that a spreadsheet keeps it" {
  name: Name = each("007", "1E5", "3-4")
  var current = small_airline()
  current.parts[0].name = name
  current.fleets[0].name = name
  sheet = write_parts(current.parts, current.fleets)
  exported = csv.rows(sheet, ',')[1]
  expect (exported[0], exported[5]) == ("'{name}", "'{name}")
  expect csv.rows(write_order(current.parts, [1, 0, 0], 0), ',')[1][0] == "'{name}"
  expect Import.read(sheet, current).parts == current.parts
}

test "any names read back as they were written" (part: Name, fleet: Name) {
  var current = small_airline()
  current.parts[0].name = Name(part.trim())
  current.fleets[1].name = Name(fleet.trim())

  // The page refuses a repeat, and a semicolon in a fleet's name.
  current.check() catch _ { return }
  expect Import.read(write_parts(current.parts, current.fleets), current).parts == current.parts
}
