// Parts and orders as CSV files, to go to and from a spreadsheet.
import csv
import ./airline { Airline, FailureRate, Fleet, Name, Part, RepairDays, Stock }
import ./money { Price, Usd }
import ./names { is_same_name, name_key }

// `fleets` has their names, with semicolons between them.
data PartRow {
  name: Name,
  price: Price,
  failure_rate: FailureRate,
  repair_days: RepairDays,
  owned: Stock,
  fleets: Text,
}

PartRow is csv.Csv {
  name as "part"
  failure_rate as "failures per 1000 hours"
  repair_days as "days to repair"
}

pub data BadSheet { reason: Text }

// Excel only takes a file for UTF-8 if it begins with this.
const byte_order_mark = "\u{feff}"

pub fn write_parts(parts: [Part], fleets: [Fleet]) -> Text {
  var sheet = csv.Writer.for_people(',', [:words, :general, :general, :general, :general, :words])
  sheet.write_header<PartRow>()
  for part in parts {
    sheet.write_row([
      part.name,
      "{part.price}",
      "{part.failure_rate}",
      "{part.repair_days}",
      "{part.owned}",
      part.fleet_names(fleets).join("; "),
    ])
  }

  byte_order_mark + sheet.take_text()
}

// Each part gets the id of the airline's part that has its name, if there is one.
pub fn read_parts(text: Str, current: Airline) -> List<Part> fails BadSheet {
  rows = read_rows(text) catch problem {
    fail BadSheet {
      reason: match problem {
        csv.RecordError(cell) => "Line {cell.line}, column “{cell.column}”: {cell.message}"
        csv.ParseError(error) => "It isn't a CSV file that this page can read: {error}."
      },
    }
  }

  if rows.is_empty() { fail BadSheet { reason: "It has no parts in it." } }
  if rows.size > airline.max_parts {
    fail BadSheet { reason: airline.Refusal.too_many_parts.explain() }
  }

  if airline.repeated_name(rows.map(row => row.name)) is some(name) {
    fail BadSheet { reason: "“{name}” has two rows. Give it one, with all of its fleets." }
  }

  by_name = Map.of(current.parts, part => (name_key(part.name), part))
  rows.map(row => {
    earlier: read Part? = by_name.get(name_key(row.name))
    fleets = fleet_ids(row, current.fleets)
    if fleets.is_empty() and earlier is some(part) and not part.fleets.is_empty() {
      fail BadSheet {
        reason: "“{row.name}” has no fleets in its row, so it would never be bought. List those that use it.",
      }
    }

    Part {
      id: earlier?.id else airline.unsaved,
      name: row.name,
      price: row.price,
      failure_rate: row.failure_rate,
      repair_days: row.repair_days,
      owned: row.owned,
      fleets,
    }
  })
}

fn read_rows(text: Str) -> List<PartRow> {
  options = csv.RecordOptions { trim_cells: true, unescape_formulas: true }
  var reader = csv.named_reader(text, csv.guess_separator(text)), rows = List<PartRow>()
  reader.rename_columns(name => name.trim().lower_ascii())
  while reader.next() {
    if reader.row.any(cell => not cell.is_blank()) { rows.push(reader.decode<PartRow>(options)) }
  }

  rows
}

fn fleet_ids(row: PartRow, fleets: [Fleet]) -> List<Int> {
  var ids = List<Int>()
  for name in row.fleets.split(';') {
    if name.is_blank() { continue }
    fleet = fleets.first_where(it => is_same_name(it.name, name)) else fail BadSheet {
      reason: "“{row.name}” is used by “{name.trim()}”, which isn't one of your fleets. Add that first.",
    }

    ids.push(fleet.id)
  }

  ids
}

data OrderLine { name: Name, quantity: Size, price: Price, cost: Usd }

// `quantities` has an item for each part.
fn order_lines(parts: [Part], quantities: [Size]) -> List<OrderLine> {
  // Each part that's bought has one line, with its own quantity and price, and no other part has.
  spec bought = range_list(0, parts.size).filter(at => quantities.get(at) != some(0))
  claim result.size == bought.size
  claim every number, line in result {
    (part, quantity) = (parts[bought[number]], quantities[bought[number]])
    (line.name, line.quantity, line.price) == (part.name, quantity, part.price)
      and line.cost.units == quantity * part.price.units
  }

  var lines = List<OrderLine>()
  for at, part in parts {
    quantity = quantities[at]
    if quantity == 0 { continue }
    lines.push(OrderLine {
      name: part.name,
      quantity,
      price: part.price,
      cost: part.price * quantity,
    })
  }

  lines
}

pub fn write_order(parts: [Part], quantities: [Size]) -> Text {
  var sheet = csv.Writer.for_people(',', [:words])
  sheet.write_row(["part", "quantity", "price", "cost"])
  for line in order_lines(parts, quantities) {
    sheet.write_row([line.name, "{line.quantity}", "{line.price}", "{line.cost}"])
  }

  byte_order_mark + sheet.take_text()
}
