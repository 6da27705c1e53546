// Reads a CSV sheet of parts. It takes all of the sheet, or else says where the sheet is wrong.
import csv
import ./airline { Airline, Fleet, Name, Part, RepairDays, Stock }
import ./cells
import ./columns { Column, Headings }
import ./names { is_same_name, name_key, repeated_name }
import ./refusal { Refusal }
import ./show

// Each part has the id of the airline's part that has its name, if there is one.
pub data Import { parts: List<Part>, ignored_headings: List<Text> }

pub data BadSheet { reason: Text }

// The price and the rate are as they were written. `fleets` has their names, with semicolons
// between them.
data Row {
  name: Name,
  price: Text,
  failure_rate: Text,
  repair_days: RepairDays,
  owned: Stock,
  fleets: Text,
  minimum: Stock?,
  maximum: Stock?,
}

Row is csv.Csv {
  name as Column.part.heading
  price as Column.price.heading
  failure_rate as Column.failure_rate.heading
  repair_days as Column.repair_days.heading
  owned as Column.owned.heading
  fleets as Column.fleets.heading
  minimum as Column.minimum.heading
  maximum as Column.maximum.heading
}

// A row, and the number of the line that it starts on.
data Line { number: Int, row: Row }

data Sheet { separator: csv.Separator, headings: Headings, lines: List<Line> }

pub fn Import.read(text: Str, current: Airline) -> Import fails BadSheet {
  sheet = Sheet.read(text) catch csv.ParseError(error) {
    fail BadSheet { reason: "It isn't a CSV file that this page can read: {error}." }
  }

  if sheet.lines.is_empty() { fail BadSheet { reason: "It has no parts in it." } }
  if sheet.lines.size > airline.max_parts {
    fail BadSheet { reason: Refusal.too_many_parts.explain() }
  }

  sheet.check_names()
  by_name = Map.of(current.parts, part => (name_key(part.name), part))
  parts = sheet.lines.map(line => {
    sheet.part_on(line, by_name.get(name_key(line.row.name)), current.fleets)
  })

  sheet.check_limits(parts, current)
  Import { parts, ignored_headings: sheet.headings.ignored }
}

fn Sheet.read(text: Str) -> Sheet {
  options = csv.RecordOptions {
    trim_cells: true,
    unescape_formulas: true,
    allow_missing: [Column.minimum.heading, Column.maximum.heading],
  }

  separator = csv.guess_separator(text)
  var reader = csv.named_reader(text, separator)
  refuse_both_headings(reader.names)
  var sheet = Sheet { separator, headings: Headings.of(reader.names), lines: [] }

  // This refuses two headings that come out the same, even if they'd be ignored.
  reader.rename_columns(it => Column.under(it)?.heading else columns.plain(it))
  while reader.next() {
    if reader.row.all(cell => cell.is_blank()) { continue }
    row = reader.decode<Row>(options) catch problem {
      column = Column.under(problem.column) else panic("a row has no other columns")
      fail sheet.bad_cell(problem.line, column, advice_for(column, sheet.headings.has(column)))
    }

    sheet.lines.push(Line { number: reader.line, row })
  }

  sheet
}

fn refuse_both_headings(first_row: [Text]) fails BadSheet {
  headings = first_row.map(it => columns.plain(it))
  for column in Column.all {
    if column.short_heading is some(short)
        and headings.has(short)
        and headings.has(column.heading) {
      fail BadSheet {
        reason: "It has both a “{short}” and a “{column.heading}” column. Keep just one, since they set the same limit.",
      }
    }
  }
}

// The csv library's own messages are for programmers. It can't refuse a cell that's read as Text.
table advice_for(column: Column, is_there: Bool) -> Str {
  _                    | false => "There's no such column. Add one with this heading."
  :repair_days         | _     => "Enter a whole number from 1 to 730, in digits alone."
  :owned               | _     => "Enter a whole number from 0 to 1000000, in digits alone."
  :minimum or :maximum | _     => "Enter a whole number from 0 to 1000000, in digits alone, or leave it blank for none."
  _                    | _     => "Enter a name of up to 60 characters."
}

fn Sheet.bad_cell(self, line: Int, column: Column, advice: Str) -> BadSheet {
  BadSheet { reason: "Line {line}, column “{@headings.name_of(column)}”: {advice}" }
}

fn Sheet.check_names(self) fails BadSheet {
  name = repeated_name(@lines.map(line => line.row.name)) else return
  second = @lines.filter(line => is_same_name(line.row.name, name))[1]
  fail @bad_cell(
    second.number,
    :part,
    "“{name}” has two rows. Give it one, with all of its fleets.",
  )
}

// `earlier` is the airline's part that has the row's name.
fn Sheet.part_on(self, line: Line, earlier: read Part?, fleets: [Fleet]) -> Part fails BadSheet {
  Line { number, row } = line
  price = cells.read_price(row.price, @separator) catch cell {
    fail @bad_cell(number, :price, cell.advice)
  }

  failure_rate = cells.read_rate(row.failure_rate, @separator) catch cell {
    fail @bad_cell(number, :failure_rate, cell.advice)
  }

  ids = @fleet_ids(line, fleets)
  if ids.is_empty() and earlier is some(part) and not part.fleets.is_empty() {
    fail @bad_cell(
      number,
      :fleets,
      "“{row.name}” has no fleets in its row, so it would never be bought. List those that use it.",
    )
  }

  Part {
    id: earlier?.id else airline.unsaved,
    name: row.name,
    price,
    failure_rate,
    repair_days: row.repair_days,
    owned: row.owned,
    fleets: ids,
    minimum: if @headings.has(:minimum) { row.minimum } else { earlier?.minimum },
    maximum: if @headings.has(:maximum) { row.maximum } else { earlier?.maximum },
  }
}

fn Sheet.fleet_ids(self, line: Line, fleets: [Fleet]) -> List<Int> fails BadSheet {
  var ids = List<Int>()
  for name in line.row.fleets.split(';') {
    if name.is_blank() { continue }
    fleet = fleets.first_where(it => is_same_name(it.name, name)) else fail @bad_cell(
      line.number,
      :fleets,
      "“{line.row.name}” is used by “{name.trim()}”, which isn't one of your fleets. Add that first, or enter a fleet that you have.",
    )

    ids.push(fleet.id)
  }

  ids
}

// The airline's own check would refuse these too, but couldn't say where they are in the sheet.
fn Sheet.check_limits(self, parts: [Part], current: Airline) fails BadSheet {
  // A sheet that has neither column changes no limit.
  column = [Column.minimum, Column.maximum].first_where(it => @headings.has(it)) else return
  earlier = Map.of(current.parts, part => (part.id, Int(part.minimum else 0)))
  rises = parts.map(part => (part.minimum else 0) - (earlier.get(part.id) else 0))

  // A minimum that's lowered makes room for the others, wherever its row is.
  var total = airline.total_of_minimums(current.parts) + rises.sum(rise => min(rise, 0))
  for at, line in @lines {
    parts[at].check_limits() catch refused {
      fail @bad_cell(line.number, column, refused.explain())
    }

    total += max(rises[at], 0)
    if total > airline.max_minimums {
      fail @bad_cell(line.number, column, Refusal.minimums_too_high.explain())
    }
  }
}

// What to tell the buyer, once the parts have been put in.
pub fn Import.report(self, has_changed: Bool) -> Text {
  ignored = about_ignored(@ignored_headings)
  if not has_changed { return "Those parts were all here already.{ignored}" }

  added = @parts.count(part => part.id == airline.unsaved)
  "Added {added.with_noun("part")} and updated {@parts.size - added}.{ignored}"
}

// A report names this many of the columns that were ignored, and counts the rest.
const most_headings = 5

// A sentence to add to the report.
fn about_ignored(headings: [Text]) -> Text {
  if headings.is_empty() { return "" }

  var named = headings[..min(headings.size, most_headings)].map(heading => "“{heading}”")
  if headings.size == 1 { return " The column {named[0]} was ignored." }
  if headings.size > most_headings {
    named.push("{(headings.size - most_headings).with_commas()} more")
  }

  " The columns {show.list(named)} were ignored."
}
