// Parts and orders as CSV files, to go to and from a spreadsheet.
import csv
import ./airline { Airline, Fleet, Name, Part, RepairDays, Stock }
import ./cells
import ./money { Charge, Price }
import ./names { is_same_name, name_key, repeated_name }
import ./order { Order }
import ./refusal { Refusal }

// The price and the rate are as they were written. `fleets` has their names, with semicolons
// between them.
data PartRow {
  name: Name,
  price: Text,
  failure_rate: Text,
  repair_days: RepairDays,
  owned: Stock,
  fleets: Text,
  minimum: Stock?,
  maximum: Stock?,
}

PartRow is csv.Csv {
  name as "part"
  failure_rate as "failures per 1000 hours"
  repair_days as "days to repair"
  minimum as "minimum stock"
  maximum as "maximum stock"
}

// A sheet can do without these.
const minimum_column = "minimum stock"
const maximum_column = "maximum stock"

// Plan's own headings for them, which do as well.
const short_headings = [("minimum", minimum_column), ("maximum", maximum_column)]

// A row, the line that it starts on, and the sheet's heading for each limit that it has.
data Line { number: Int, row: PartRow, minimum_heading: Text?, maximum_heading: Text? }

pub data BadSheet { reason: Text }

fn bad_cell(line: Int, column: Str, advice: Str) -> BadSheet {
  BadSheet { reason: "Line {line}, column “{column}”: {advice}" }
}

fn not_csv(error: csv.ParseError) -> BadSheet {
  BadSheet { reason: "It isn't a CSV file that this page can read: {error}." }
}

// Excel only takes a file for UTF-8 if it begins with this.
const byte_order_mark = "\u{feff}"

pub fn write_parts(parts: [Part], fleets: [Fleet]) -> Text {
  var sheet = csv.Writer.for_people(',', [:words, :general, :general, :general, :general, :words])
  sheet.write_header<PartRow>()
  for part in parts {
    sheet.write_row([
      part.name,
      "{part.price}",
      "{part.failure_rate}",
      "{part.repair_days}",
      "{part.owned}",
      part.fleet_names(fleets).join("; "),
      part.minimum.map(stock => "{stock}") else "",
      part.maximum.map(stock => "{stock}") else "",
    ])
  }

  byte_order_mark + sheet.take_text()
}

// Each part gets the id of the airline's part that has its name, if there is one.
pub fn read_parts(text: Str, current: Airline) -> List<Part> fails BadSheet {
  separator = csv.guess_separator(text)
  lines = read_lines(text, separator) catch csv.ParseError(error) { fail not_csv(error) }

  if lines.is_empty() { fail BadSheet { reason: "It has no parts in it." } }
  if lines.size > airline.max_parts { fail BadSheet { reason: Refusal.too_many_parts.explain() } }

  if repeated_name(lines.map(line => line.row.name)) is some(name) {
    second = lines.filter(line => is_same_name(line.row.name, name))[1]
    fail bad_cell(
      second.number,
      "part",
      "“{name}” has two rows. Give it one, with all of its fleets.",
    )
  }

  by_name = Map.of(current.parts, part => (name_key(part.name), part))
  parts = lines.map(line => {
    Line { number, row, .. } = line
    price = cells.read_price(row.price, separator) catch cell {
      fail bad_cell(number, "price", cell.advice)
    }

    failure_rate = cells.read_rate(row.failure_rate, separator) catch cell {
      fail bad_cell(number, "failures per 1000 hours", cell.advice)
    }

    earlier: read Part? = by_name.get(name_key(row.name))
    fleets = fleet_ids(line, current.fleets)
    if fleets.is_empty() and earlier is some(part) and not part.fleets.is_empty() {
      fail bad_cell(
        number,
        "fleets",
        "“{row.name}” has no fleets in its row, so it would never be bought. List those that use it.",
      )
    }

    Part {
      id: earlier?.id else airline.unsaved,
      name: row.name,
      price,
      failure_rate,
      repair_days: row.repair_days,
      owned: row.owned,
      fleets,
      minimum: if line.minimum_heading is not none { row.minimum } else { earlier?.minimum },
      maximum: if line.maximum_heading is not none { row.maximum } else { earlier?.maximum },
    }
  })

  check_limits(lines, parts, current)
  parts
}

// The airline's own check would refuse these too, but couldn't say where they are in the sheet.
fn check_limits(lines: [Line], parts: [Part], current: Airline) fails BadSheet {
  earlier = Map.of(current.parts, part => (part.id, Int(part.minimum else 0)))
  rises = parts.map(part => (part.minimum else 0) - (earlier.get(part.id) else 0))

  // A minimum that's lowered makes room for the others, wherever its row is.
  var total = airline.total_of_minimums(current.parts) + rises.sum(rise => min(rise, 0))
  for at, line in lines {
    // A sheet that has neither column changes no limit.
    heading = (line.minimum_heading else line.maximum_heading) else continue
    parts[at].check_limits() catch refusal {
      fail bad_cell(line.number, heading, refusal.explain())
    }

    total += max(rises[at], 0)
    if total > airline.max_minimums {
      fail bad_cell(line.number, heading, Refusal.minimums_too_high.explain())
    }
  }
}

fn plain(heading: Str) -> Text { heading.trim().lower_ascii() }

fn column_for(heading: Str) -> Text {
  for (short, column) in short_headings {
    if plain(heading) == short { return column }
  }

  plain(heading)
}

// The headings of the columns that `read_parts` passes over, as they're written.
pub fn ignored_headings(text: Str) -> List<Text> fails BadSheet {
  reader = csv.named_reader(text, csv.guess_separator(text)) catch error { fail not_csv(error) }
  known = csv.column_names<PartRow>()
  reader.names
    .filter(it => not it.is_blank() and not known.has(column_for(it)))
    .map(it => Text(it.trim()))
}

fn read_lines(text: Str, separator: csv.Separator) -> List<Line> {
  options = csv.RecordOptions {
    trim_cells: true,
    unescape_formulas: true,
    allow_missing: [minimum_column, maximum_column],
  }

  var reader = csv.named_reader(text, separator), lines = List<Line>()
  headings = reader.names.map(it => plain(it))
  for (short, column) in short_headings {
    if headings.has(short) and headings.has(column) {
      fail BadSheet {
        reason: "It has both a “{short}” and a “{column}” column. Keep just one, since they set the same limit.",
      }
    }
  }

  // A refusal names a column as the sheet does.
  by_column = Map.of(headings, heading => (column_for(heading), heading))
  reader.rename_columns(it => column_for(it))
  while reader.next() {
    if reader.row.all(cell => cell.is_blank()) { continue }
    row = reader.decode<PartRow>(options) catch problem {
      heading = by_column.get(problem.column)
      fail bad_cell(
        problem.line,
        heading else problem.column,
        advice_for(problem.column, heading is none),
      )
    }

    lines.push(Line {
      number: reader.line,
      row,
      minimum_heading: by_column.get(minimum_column),
      maximum_heading: by_column.get(maximum_column),
    })
  }

  lines
}

// The csv library's own messages are for programmers. It can't refuse a cell that's read as Text.
table advice_for(column: Str, is_missing: Bool) -> Str {
  _                                  | true => "There's no such column. Add one with this heading."
  "days to repair"                   | _    => "Enter a whole number from 1 to 730, in digits alone."
  "owned"                            | _    => "Enter a whole number from 0 to 1000000, in digits alone."
  "minimum stock" or "maximum stock" | _    => "Enter a whole number from 0 to 1000000, in digits alone, or leave it blank for none."
  _                                  | _    => "Enter a name of up to 60 characters."
}

fn fleet_ids(line: Line, fleets: [Fleet]) -> List<Int> {
  var ids = List<Int>()
  for name in line.row.fleets.split(';') {
    if name.is_blank() { continue }
    fleet = fleets.first_where(it => is_same_name(it.name, name)) else fail bad_cell(
      line.number,
      "fleets",
      "“{line.row.name}” is used by “{name.trim()}”, which isn't one of your fleets. Add that first, or enter a fleet that you have.",
    )

    ids.push(fleet.id)
  }

  ids
}

pub fn write_order(parts: [Part], quantities: [Size], charge: Charge) -> Text {
  order = Order.of(parts, quantities, charge)
  var sheet = csv.Writer.for_people(',', [:words])
  sheet.write_row(["part", "quantity", "price", "cost"])
  for line in order.lines {
    sheet.write_row([line.name, "{line.quantity}", "{line.price}", "{line.cost}"])
  }

  if order.delivery is some(cost) { sheet.write_row(["Delivery charge", "", "", "{cost}"]) }
  byte_order_mark + sheet.take_text()
}
