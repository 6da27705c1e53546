// The columns of a sheet of parts, and how a sheet's own headings are matched to them.

// They're exported in this order. A short heading is Plan's own, which an import takes too.
pub table Column | heading: Str              | short_heading: Str? {
  part           | "part"                    | none
  price          | "price"                   | none
  failure_rate   | "failures per 1000 hours" | none
  repair_days    | "days to repair"          | none
  owned          | "owned"                   | none
  fleets         | "fleets"                  | none
  minimum        | "minimum stock"           | "minimum"
  maximum        | "maximum stock"           | "maximum"
}

// Capitals, and spaces around it, don't make a different heading.
pub fn plain(heading: Str) -> Text { heading.trim().lower_ascii() }

pub fn Column.under(heading: Str) -> Column? {
  spelling = plain(heading)
  Column.all.first_where(it => it.heading == spelling or it.short_heading == some(spelling))
}

// What a sheet's first row says. `by_column` has its plain heading for each column that it has, and
// `ignored` has its other headings as they're written.
pub type Headings { by_column: Map<Column, Text>, pub readonly ignored: List<Text> }

pub fn Headings.of(first_row: [Text]) -> Headings {
  var headings = Headings { by_column: Map(), ignored: [] }
  for heading in first_row {
    if Column.under(heading) is some(column) {
      headings.by_column[column] = plain(heading)
    } else if not heading.is_blank() {
      headings.ignored.push(heading.trim())
    }
  }

  headings
}

pub fn Headings.has(self, column: Column) -> Bool { @by_column.has(column) }

// A refusal names a column as the sheet does, if the sheet has it.
pub fn Headings.name_of(self, column: Column) -> Text { @by_column.get(column) else column.heading }
