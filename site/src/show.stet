// How figures are written on the page.
import ./airline { FailureRate, Stock }
import ./money { Usd }

// As in "Valve, Pump and Seal".
pub fn list(items: [Text], last_gap: Str = " and ") -> Text {
  if items.size < 2 { return items.join("") }
  "{items[..items.size - 1].join(", ")}{last_gap}{items[items.size - 1]}"
}

// More parts than this are counted, and not named.
const most_names = 6

pub fn parts(names: [Text], last_gap: Str = " and ") -> Text {
  if names.size <= most_names { list(names, last_gap: last_gap) } else { "{names.size} parts" }
}

// Cents are only shown if there are some.
pub fn dollars(amount: Usd) -> Text { "${plain_dollars(amount)}" }

pub fn plain_dollars(amount: Usd) -> Text {
  (whole, cents) = (amount.units / 100, amount.units % 100)
  if cents == 0 { whole.with_commas() } else { "{whole.with_commas()}.{cents.zero_pad(2)}" }
}

// A round number for an axis, such as 250k or 1.5M.
pub fn short(whole: Int) -> Text {
  for (unit, letter) in [(1e9, "B"), (1e6, "M"), (1e3, "k")] {
    if F64(whole) >= unit { return without_zeros(F64(whole) / unit, 1) + letter }
  }

  "{whole}"
}

// The style sheet has this many colors for fleets, as the classes fleet-0, fleet-1 and so on.
const fleet_colors = 8

pub fn color_of(fleet: Size) -> Int { fleet % fleet_colors }

pub fn rate(failures: FailureRate) -> Text { without_zeros(F64(failures), 4) }

pub fn limit(stock: Stock?) -> Text { stock?.with_commas() else "–" }

fn without_zeros(number: F64, places: Int) -> Text {
  var text = number.to_fixed(places)
  while text.has('.') and (text.ends_with("0") or text.ends_with(".")) {
    text.truncate(text.size - 1)
  }

  text
}

// A forecast, which gets a decimal place only while it's small.
pub fn estimate(number: F64) -> Text {
  if number <= 0.0 { return "0" }
  if number < 0.05 { return "<0.1" }
  if number < 99.95 { number.to_fixed(1) } else { number.round().to_int_clamped().with_commas() }
}

// It's only 100% if that's all of it, and only 0% if there's none.
pub fn percent(part: F64, whole: F64) -> Text {
  if part <= 0.0 { return "0%" }
  if part >= whole { return "100%" }
  rounded = (100.0 * part / whole).round().to_int_clamped()
  if rounded < 1 { "<1%" } else if rounded > 99 { ">99%" } else { "{rounded}%" }
}

expect dollars(1_234_567) == "$1,234,567" and dollars(0.05) == "$0.05"
expect [0.0, 0.049, 7.25001, 99.96, 1234.5].map(estimate) == ["0", "<0.1", "7.3", "100", "1,235"]

expect [0.0, 0.1, 12.6, 99.9, 100.0].map(n => percent(n, 100.0))
  == ["0%", "<1%", "13%", ">99%", "100%"]

expect [0, 500, 2000, 1_500_000].map(short) == ["0", "500", "2k", "1.5M"]
expect (rate(0), rate(0.0250), rate(100)) == ("0", "0.025", "100")
