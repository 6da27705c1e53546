import ./samples { jets, props, small_airline, valve }
import ./sketches { Sketch }

const header = "part,price,failures per 1000 hours,days to repair,owned,fleets\n"

fn problem_with(text: Str) -> Text {
  _ = read_parts(text, small_airline()) catch problem { return problem.reason }
  "none"
}

test "parts read back as they were written" {
  var current = small_airline()
  current.parts[0].name = each("Generator", "=1+1", `Pump, "big"`, "007", "'007", "Démarreur")
  expect read_parts(write_parts(current.parts, current.fleets), current) == current.parts
}

test "any figures and fleets read back as they were written" (
  sketch: Sketch,
  price: Price,
  failure_rate: FailureRate,
  repair_days: RepairDays,
  owned: Stock,
) {
  var current = sketch.drawn()
  current.parts[1] = Part { ..current.parts[1], price, failure_rate, repair_days, owned }
  expect read_parts(write_parts(current.parts, current.fleets), current) == current.parts
}

test "a row updates the part that has its name, and any other is new" {
  parts = read_parts(
    "{header}VALVE, 650, 0.5, 73, 2, props\n,,,,,\nSeal,1.5,2,10,0,Jets;Props",
    small_airline(),
  )
  expect parts[0] == Part { ..valve(), name: "VALVE", price: 650, fleets: [props] }
  expect parts[1].id == airline.unsaved and parts[1].fleets == [jets, props]
}

test "the columns can be in any order, with capitals and tabs" {
  text = "Fleets\tPart\tOwned\tPrice\tDays to repair\tFailures per 1000 hours\nJets; Props\tValve\t2\t500\t73\t0.5"
  expect read_parts(text, small_airline()) == [valve()]
}

test "a sheet that can't be used says why" {
  expect problem_with(header) == "It has no parts in it."
  expect problem_with("{header}Seal,1,1,1,0,Gliders")
    .contains("“Gliders”, which isn't one of your fleets")
  expect problem_with("{header}Seal,1,1,1,0,Jets\nseal,1,1,1,0,Props")
    .starts_with("“Seal” has two rows.")
  expect problem_with("{header}Seal,1,1,1,0,Jets\nPump,0,1,1,0,Jets")
    == "Line 3, column “price”: Enter a price from $0.01 to $100,000,000."
  expect problem_with("part,price\nSeal,1").contains("column “failures per 1000 hours”")
  expect problem_with("{header}\"Seal").starts_with("It isn't a CSV file")
}

test "an order has a row for each part that's bought" {
  expect write_order(small_airline().parts, [0, 8, 2]).lines()[1..]
    == ["Valve,8,500.00,4000.00", "Propeller,2,3000.00,6000.00"]
}

test "an order's headings match its cells, and a name can't run as a formula" {
  parts = [Part { ..valve(), name: "=1+1", price: 0.05 }, Part { ..valve(), name: `Pump, "big"` }]
  text = write_order(parts, [3, 1200]).strip_prefix(byte_order_mark) else panic("it has no mark")
  expect csv.rows(text, ',') == [
    ["part", "quantity", "price", "cost"],
    ["'=1+1", "3", "0.05", "0.15"],
    [`Pump, "big"`, "1200", "500.00", "600000.00"],
  ]
}

// A spreadsheet would make 7, 100000 and the 4th of March of these, unless they're marked as text.
test "a name that looks like a number is written so that a spreadsheet keeps it" {
  name: Name = each("007", "1E5", "3-4")
  var current = small_airline()
  current.parts[0].name = name
  current.fleets[0].name = name
  sheet = write_parts(current.parts, current.fleets)
  exported = csv.rows(sheet, ',')[1]
  expect (exported[0], exported[5]) == ("'{name}", "'{name}")
  expect csv.rows(write_order(current.parts, [1, 0, 0]), ',')[1][0] == "'{name}"
  expect read_parts(sheet, current) == current.parts
}

test "any names read back as they were written" (part: Name, fleet: Name) {
  var current = small_airline()
  current.parts[0].name = Name(part.trim())
  current.fleets[1].name = Name(fleet.trim())

  // The page refuses a repeat, and a semicolon in a fleet's name.
  current.check() catch _ { return }
  expect read_parts(write_parts(current.parts, current.fleets), current) == current.parts
}

test "no blank cell erases what was entered" (sketch: Sketch) {
  current = sketch.drawn()
  cells = csv.rows(write_parts(current.parts[..1], current.fleets), ',')[1]
  for at in 0..cells.size {
    for blank in ["", " ", ";"] {
      if at == 0 and blank == ";" { continue }  // That's a name, though an odd one.
      row = List.filled_by(cells.size, it => if it == at { blank } else { cells[it] }).join(",")
      taken = read_parts(header + row, current) catch _ { continue }
      expect taken == current.parts[..1]
    }
  }
}

test "a new part can be imported before its fleets are known" {
  expect read_parts("{header}Seal,1,1,1,0,", small_airline()).map(part => part.fleets) == [[]]
}
