// Writes parts and orders as CSV files, for a spreadsheet.
import csv
import ./airline { Fleet, Part }
import ./columns { Column }
import ./money { Charge }
import ./order { Order }

// Excel only takes a file for UTF-8 if it begins with this.
const byte_order_mark = "\u{feff}"

pub fn write_parts(parts: [Part], fleets: [Fleet]) -> Text {
  var sheet = csv.Writer.for_people(',', [:words, :general, :general, :general, :general, :words])
  sheet.write_row(Column.all.map(column => Text(column.heading)))
  for part in parts {
    sheet.write_row([
      part.name,
      "{part.price}",
      "{part.failure_rate}",
      "{part.repair_days}",
      "{part.owned}",
      part.fleet_names(fleets).join("; "),
      part.minimum.map(stock => "{stock}") else "",
      part.maximum.map(stock => "{stock}") else "",
    ])
  }

  byte_order_mark + sheet.take_text()
}

pub fn write_order(parts: [Part], quantities: [Size], charge: Charge) -> Text {
  order = Order.of(parts, quantities, charge)
  var sheet = csv.Writer.for_people(',', [:words])
  sheet.write_row(["part", "quantity", "price", "cost"])
  for line in order.lines {
    sheet.write_row([line.name, "{line.quantity}", "{line.price}", "{line.cost}"])
  }

  if order.delivery is some(cost) { sheet.write_row(["Delivery charge", "", "", "{cost}"]) }
  byte_order_mark + sheet.take_text()
}
