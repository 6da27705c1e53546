import ./money { Price }
import ./samples { header, jets, limited, props, small_airline, usual_headings, valve }
import ./sheets { write_parts }
import ./sketches { LimitsSketch, Sketch }

fn problem_with(text: Str) -> Text {
  _ = Import.read(text, small_airline()) catch problem { return problem.reason }
  "none"
}

test "a row updates the part that has its name, and any other is new" {
  parts = Import.read(
    "{header}VALVE, 650, 0.5, 73, 2, props\n,,,,,\nSeal,1.5,2,10,0,Jets;Props",
    small_airline(),
  ).parts
  expect parts[0] == Part { ..valve(), name: "VALVE", price: 650, fleets: [props] }
  expect parts[1].id == airline.unsaved and parts[1].fleets == [jets, props]
}

test "the columns can be in any order, with capitals and tabs" {
  text = "Fleets\tPart\tOwned\tPrice\tDays to repair\tFailures per 1000 hours\nJets; Props\tValve\t2\t500\t73\t0.5"
  expect Import.read(text, small_airline()).parts == [valve()]
}

test "a sheet that can't be used says why" {
  expect problem_with(header) == "It has no parts in it."
  expect problem_with("{header}Seal,1,1,1,0,Gliders")
    .contains("“Gliders”, which isn't one of your fleets")
  expect problem_with("{header}Seal,1,1,1,0,Jets\nseal,1,1,1,0,Props")
    .starts_with("Line 3, column “part”: “Seal” has two rows.")
  expect problem_with("{header}Seal,1,1,1,0,Jets\nPump,0,1,1,0,Jets")
    == "Line 3, column “price”: Enter a price from $0.01 to $100,000,000."
  expect problem_with("part,price\nSeal,1").contains("column “failures per 1000 hours”")
  expect problem_with("{header}\"Seal").starts_with("It isn't a CSV file")
}

test "no blank cell erases what was entered" (sketch: Sketch, limits: LimitsSketch) {
  current = sketch.drawn_with(limits)

  // The limits' columns are left out, since a blank there does clear one.
  cells = csv.rows(write_parts(current.parts[..1], current.fleets), ',')[1][..usual_headings.size]
  for at in 0..cells.size {
    for blank in ["", " ", ";"] {
      if at == 0 and blank == ";" { continue }  // That's a name, though an odd one.
      row = List.filled_by(cells.size, it => if it == at { blank } else { cells[it] }).join(",")
      taken = Import.read(header + row, current).parts catch _ { continue }
      expect taken == current.parts[..1]
    }
  }
}

test "a new part can be imported before its fleets are known" {
  expect Import.read("{header}Seal,1,1,1,0,", small_airline()).parts.map(part => part.fleets)
    == [[]]
}

// A sheet that updates the generator on line 2 and the valve on line 4, with one of the valve's
// cells replaced.
fn sheet_with(column: Int, cell: Str, separator: csv.Separator) -> Text {
  var cells: List<Text> = ["Valve", "500", "0.5", "73", "2", "Jets"]
  cells[column] = cell
  var sheet = csv.Writer.for_programs(separator)
  sheet.write_row(usual_headings.map(name => Text(name)))
  sheet.write_row(["Generator", "4000", "0.1667", "73", "0", "Jets"])
  sheet.write_row(["", "", "", "", "", ""])
  sheet.write_row(cells)
  sheet.take_text()
}

fn taken(column: Int, cell: Str, separator: csv.Separator) -> Part? {
  parts = Import.read(sheet_with(column, cell, separator), small_airline()).parts catch _ {
    return none
  }

  parts[1]
}

test "any price is taken as it was meant, unless it has a comma between semicolons" (price: Price) {
  separator: csv.Separator = each(',', '\t', ';')
  for number in ["{price}", show.plain_dollars(price)] {
    for cell in [number, "${number}", " $ {number} "] {
      is_unclear = separator == ';' and cell.has(',')
      expect taken(1, cell, separator)?.price == if is_unclear { none } else { some(price) }
    }
  }
}

type Billionths = Int where 0 <= it <= 1_000_000_100_000

fn expect_rounded(billionths: Int, separator: csv.Separator) {
  units = (billionths + 50_000) / 100_000
  is_refused = units > 10_000_000 or units == 0 and billionths > 0
  plain = "{billionths / 1_000_000_000}.{(billionths % 1_000_000_000).zero_pad(9)}"
  for cell in [plain, plain + "0".repeat(30), "{billionths}E-09", "{billionths}0.0e-10"] {
    expect taken(2, cell, separator)?.failure_rate.units
      == if is_refused { none } else { some(units) }
    expect billionths == 0 or taken(2, "-{cell}", separator) is none
  }
}

test "any rate is rounded to four places, unless that would make it nothing" (rate: Billionths) {
  expect_rounded(rate, each(',', ';'))
}

test "in rounding an imported rate, a half goes up and anything less goes down" {
  halfway = each(0, 1, 2, 1666, 9999, 9_999_999, 10_000_000) * 100_000 + 50_000
  for rate in [halfway - 1, halfway, halfway + 1] { expect_rounded(rate, ',') }
  expect taken(2, "0.12344999999999999999999", ',')?.failure_rate == some(0.1234)
}

type Thousands = Int where 1000 <= it <= 1_000_000

test "between semicolons, no column takes a number that may have its thousands marked" (
  number: Thousands,
) {
  marked = number.with_commas().replace(",", each(",", "."))
  for column in 1..=4 {
    for cell in [marked, "${marked}", "$ {marked}", "+{marked}", "{marked},50", "0,{number}"] {
      expect taken(column, cell, ';') is none
    }
  }
}

const bad_numbers = [
  "", "$", ".", "lots", "5k", "1.5M", "-1", "-$5", "5$", "$$5", "€5", "5%", "12,50", "0,500",
  ",500", "1234,567", "1,200,", "1.2,00", "1,2e3", "1,e-2", "1e3", "1.2E+03", "5e-", "5e--1",
  "1 200", "1.2.3", "0.00004", "1e-999", "0.12345x", "99999999999999999999999",
]

test "every refusal of a cell gives its line and column, and says what to write" {
  separator: csv.Separator = each(',', '\t', ';')
  for column, name in usual_headings {
    cells: List<Text> = match name {
      "part" => ["", "x".repeat(61), "GENERATOR"]
      "fleets" => ["", "Gliders", "Jets; Gliders"]
      else => bad_numbers.map(it => Text(it))
        + if separator == ';' { ["1.200", "1,200"] } else { [] }
    }

    for cell in cells {
      reason = problem_with(sheet_with(column, cell, separator))
      expect (cell, reason.cut(':').0) == (cell, "Line 4, column “{name}”")
      expect ["Enter ", "Give it ", "List those ", "Add that first"].any(it => reason.contains(it))
      expect not reason.contains("RecordOptions") and not reason.contains("must be")
    }
  }
}

test "between semicolons, a point that can't mark thousands is a decimal point" {
  expect taken(2, "0.125", ';')?.failure_rate == some(0.125)
  expect taken(1, "1234.500", ';')?.price == some(1234.50)
}

test "the advice about a point between semicolons can be followed" {
  expect problem_with(sheet_with(1, "$1.200", ';'))
    .ends_with("Enter 1200 or 1.2000, whichever you mean.")
  expect taken(1, "1200", ';')?.price == some(1200) and taken(1, "1.2000", ';')?.price == some(1.20)
}

// The valve has a minimum of 10 and a maximum of 12.
fn with_limit_columns(headings: Str, rows: [Text], separator: Str = ",") -> List<Part> {
  sheet = "{header.trim()},{headings}\n{rows.join("\n")}".replace(",", separator).replace("_", ",")
  Import.read(sheet, limited(small_airline(), "Valve", minimum: 10, maximum: 12)).parts
}

fn limits_problem(headings: Str, rows: [Text], separator: Str = ",") -> Text {
  _ = with_limit_columns(headings, rows, separator: separator) catch problem {
    return problem.reason
  }

  "none"
}

const valve_row = "Valve,500,0.5,73,2,Jets"
const seal_row = "Seal,1,1,1,0,Jets"

test "a blank cell clears its limit, and a missing column leaves its limit alone" {
  (headings, cells, expected) = each(
    ("minimum stock,maximum stock", ",12", airline.Limits { maximum: 12 }),
    ("Maximum Stock, minimum stock", " ,20", airline.Limits { minimum: 20 }),
    ("minimum stock", "0", airline.Limits { minimum: 0, maximum: 12 }),
    ("maximum stock", "", airline.Limits { minimum: 10 }),
    ("Maximum, minimum", " ,20", airline.Limits { minimum: 20 }),
    ("minimum,maximum stock", "1,2", airline.Limits { minimum: 1, maximum: 2 }),
    ("notes", "", airline.Limits { minimum: 10, maximum: 12 }),
  )

  expect with_limit_columns(headings, ["{valve_row},{cells}"])[0].limits() == expected
}

test "a limit that isn't a whole number in range is refused by line and column" {
  column = each("minimum stock", "maximum stock", "minimum", "maximum")
  separator = each(",", ";", "\t")
  for cell in bad_numbers[1..].map(it => Text(it)) + ["2.5", "1000001", "1.200", "1,200"] {
    reason = limits_problem(
      column,
      ["{valve_row},11", "{seal_row},\"{cell.replace(",", "_")}\""],
      separator: separator,
    )
    expect (cell, reason)
      == (
        cell,
        "Line 3, column “{column}”: Enter a whole number from 0 to 1000000, in digits alone, or leave it blank for none.",
      )
  }
}

test "a minimum above its maximum is refused in a column that the sheet has" {
  expect limits_problem("minimum stock", ["{valve_row},13"]).starts_with(
    "Line 2, column “minimum stock”: A minimum stock of 13 would be above the maximum of 12."
  )
  expect limits_problem("maximum stock", ["{valve_row},9"])
    .starts_with("Line 2, column “maximum stock”: A minimum stock of 10 would")
  expect limits_problem("Maximum", ["{valve_row},9"]).starts_with("Line 2, column “maximum”:")
  expect limits_problem("minimum stock,maximum stock", ["{valve_row},13,14", "{seal_row},2,1"])
    .starts_with("Line 3, column “minimum stock”:")
}

test "minimums that add up to too many are refused at the row that raises them too far" {
  too_high = "Line 2, column “minimum stock”: The minimums would add up to over 10,000"
  expect limits_problem("minimum stock", ["{seal_row},9990"]) == "none"
  expect limits_problem("minimum stock", ["{seal_row},9991"]).starts_with(too_high)
  expect limits_problem("minimum stock", ["{seal_row},9991", "{valve_row},10"])
    .starts_with(too_high)
  expect limits_problem("minimum stock", ["{seal_row},9991", "{valve_row},9"]) == "none"
  expect limits_problem("minimum stock", ["{seal_row},9990", "{valve_row},11"])
    .starts_with("Line 3,")
}
