// What's ordered from the supplier: a line for each part that's bought, and any delivery charge.
import ./airline { Name, Part }
import ./money { Charge, Price, Usd }

pub data OrderLine { name: Name, quantity: Size, price: Price, cost: Usd }

// `quantities` has an item for each part.
fn order_lines(parts: [Part], quantities: [Size]) -> List<OrderLine> {
  // Each part that's bought has one line, with its own quantity and price, and no other part has.
  spec bought = range_list(0, parts.size).filter(at => quantities.get(at) != some(0))
  claim result.size == bought.size
  claim every number, line in result {
    (part, quantity) = (parts[bought[number]], quantities[bought[number]])
    (line.name, line.quantity, line.price) == (part.name, quantity, part.price)
      and line.cost.units == quantity * part.price.units
  }

  claim result.sum(line => line.cost.units)
    == range_list(0, parts.size).sum(at => quantities[at] * parts[at].price.units)

  var lines = List<OrderLine>()
  for at, part in parts {
    quantity = quantities[at]
    if quantity == 0 { continue }
    lines.push(OrderLine {
      name: part.name,
      quantity,
      price: part.price,
      cost: part.price * quantity,
    })
  }

  lines
}

// `delivery` is the cost in the last row, if the order has one for it.
pub data Order { lines: List<OrderLine>, delivery: Charge? }

pub fn Order.of(parts: [Part], quantities: [Size], charge: Charge) -> Order {
  claim result.lines == order_lines(parts, quantities)
  claim result.delivery
    == if charge > 0 and not result.lines.is_empty() { some(charge) } else { none }

  lines = order_lines(parts, quantities)
  delivery = money.delivery_for(lines.size, charge)
  Order { lines, delivery: if delivery > 0 { delivery } else { none } }
}
