// Prices and rates as a spreadsheet writes them. Each is taken as it was meant, or else refused.
import csv { Separator }
import ./airline { FailureRate, FourPlaces }
import ./money { Price, Usd }

// `advice` says what to write instead.
pub data BadCell { advice: Text }

type FivePlaces = Decimal(5)

pub fn read_price(cell: Str, separator: Separator) -> Price fails BadCell {
  number = (cell.strip_prefix("$") else cell).trim()
  refuse_if_unclear(number, separator)
  amount = read_amount(number) else fail BadCell {
    advice: if separator == ';' {
      "Enter the price in full, in dollars and cents, as in 1200 or $1200.50."
    } else {
      "Enter the price in full, with a point before any cents and commas only between thousands, as in 1200 or $1,200.50."
    },
  }

  Price.of(amount) else fail BadCell { advice: "Enter a price from $0.01 to $100,000,000." }
}

fn read_amount(number: Str) -> Usd? {
  if not money.has_sound_commas((try cut_exponent(number)).0) { return none }
  Usd.read(number.replace(",", ""))
}

// It's rounded to four places, with a half going up.
pub fn read_rate(cell: Str, separator: Separator) -> FailureRate fails BadCell {
  refuse_if_unclear(cell, separator)
  (rounded, is_zero) = round_rate(cell) else fail BadCell {
    advice: "Enter a rate from 0 to 1000, with a point and no commas, as in 0.25.",
  }

  // A part that never failed would never be bought.
  if rounded == 0 and not is_zero {
    fail BadCell {
      advice: "That rate would round to 0. Enter at least 0.0001, or 0 if the part never fails.",
    }
  }

  rounded
}

// Also gives whether it was exactly 0.
fn round_rate(number: Str) -> (FailureRate, Bool)? {
  (decimal, shift) = try cut_exponent(number)
  is_zero = not decimal.bytes.any(it => it is '1'..='9')
  if decimal.starts_with("-") and not is_zero { return none }

  // No digit past the fifth place can change the rounding, however many there are.
  kept = decimal.first_bytes((decimal.find('.') else decimal.size) + 6)
  if not decimal.bytes[kept.size..].all(it => it.is_digit()) { return none }
  var units = (try FivePlaces.read(kept)).units
  for _ in 0..shift { units /= 10 }
  (try FailureRate.of(try FourPlaces.from_decimal(FivePlaces.units(units), :half_up)), is_zero)
}

// Splits a small number such as 5E-05 into its decimal and the places that its point moves left.
// A large one such as 1.2E+03 is refused, since a spreadsheet drops digits to write it that way.
fn cut_exponent(number: Str) -> (Text, Int)? {
  lowered = number.lower_ascii()
  (decimal, some(exponent)) = lowered.cut('e') else return (Text(number), 0)
  digits = try exponent.strip_prefix("-")
  if digits.size > 3 { return none }
  (Text(decimal), try digits.parse_digits(10))
}

// Sheets that have semicolons come from places where 1,200 is 1.2, and from others where it's 1200.
fn refuse_if_unclear(number: Str, separator: Separator) fails BadCell {
  if separator != ';' { return }
  if number.has(',') {
    fail BadCell {
      advice: "With semicolons between the columns, a comma in a number could mean two things. Enter it without one, as in 1200 or 1.25.",
    }
  }

  if may_mark_thousands(number) {
    fail BadCell {
      advice: "With semicolons between the columns, {number} could mean two things. Enter {number.replace(".", "")} or {number}0, whichever you mean.",
    }
  }
}

fn may_mark_thousands(number: Str) -> Bool {
  (whole, some(fraction)) = (number.strip_prefix("+") else number).cut('.') else return false
  thousands = whole.parse_digits(10) else return false
  1 <= thousands <= 999
    and not whole.starts_with("0")
    and fraction.size == 3
    and fraction.parse_digits(10) is not none
}
