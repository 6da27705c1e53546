import random

type Thousandths = Int where 0 <= it <= 50_000

// The average number of aircraft that are waiting.
fn backorders(mean: F64, stock: Size) -> F64 {
  F64(Shortage.of(poisson.divide_year(mean)).waiting_with(stock)) / F64(poisson.seconds_a_year)
}

test "the waiting matches the textbook's backorders for means of 1 and 4" {
  for stock, expected in [1.0, 0.368, 0.104, 0.023, 0.004, 0.001] {
    expect backorders(1.0, stock).is_near(expected, 0.0005)
  }

  for stock, expected in [4.0, 3.018, 2.110, 1.348, 0.781, 0.410, 0.195, 0.085, 0.034] {
    expect backorders(4.0, stock).is_near(expected, 0.0005)
  }
}

test "a part that never fails causes no waiting" { expect backorders(0.0, 0) == 0.0 }

test "with no spares, every unit in repair has an aircraft waiting" (thousandths: Thousandths) {
  mean = F64(thousandths) / 1000.0
  expect (backorders(mean, 0) - mean).abs() < 0.0001
}

test "a very busy part is forecast as well as a quiet one" {
  expect (backorders(10_000.0, 0) - 10_000.0).abs() < 0.01

  // With a stock equal to a large mean, the backorders are close to sqrt(mean / 2π).
  expect (backorders(10_000.0, 10_000) - 39.894).abs() < 0.001
}

test "each aircraft that finds the shelf empty is counted" (spells: List<PartOfYear>, stock: u8) {
  var expected = 0
  for in_repair, seconds in spells { expected += seconds * max(0, in_repair - stock) }
  expect Shortage.of(spells).waiting_with(stock) == expected
}

// Plays out random failures, first come first served, and gives the average number waiting.
fn simulate_backorders(failures_a_day: F64, repair_days: F64, stock: Size) -> F64 {
  var rng = random.new(7), failed_at = List<F64>(), now = 0.0, waited = 0.0
  for count in 0..100_000 {
    now -= (1.0 - rng.float()).ln() / failures_a_day
    failed_at.push(now)

    // This aircraft gets the unit that was taken off `stock` failures ago.
    if count >= stock {
      waited += max(0.0, failed_at[count - stock] + repair_days - now)
    }
  }

  waited / now
}

test "the forecast agrees with a simulated repair shop" {
  for stock in [0, 2, 3, 5] {
    expect (simulate_backorders(0.1, 30.0, stock) - backorders(3.0, stock)).abs() < 0.03
  }
}

// This is the one step of a forecast that isn't proved, so it's tried from a part that hardly ever
// fails to one that has hundreds in repair.
test "each spell is its Poisson chance of a year, to the nearest second" (
  thousandths: Thousandths,
) {
  for scale in [0.000_000_01, 0.000_01, 0.001, 0.01] {
    mean = F64(thousandths) * scale
    spells = poisson.divide_year(mean)
    var seconds = (-mean).exp() * 31_536_000.0
    for in_repair in 0..spells.size + 5 {
      // The likeliest count makes up for all the others' rounding, and for the tail.
      rounding = if F64(in_repair) == mean.floor() { 0.5 * F64(spells.size) + 3.0 } else { 0.501 }
      expect F64(spells.get(in_repair) else 0).is_near(seconds, rounding)
      seconds *= mean / F64(in_repair + 1)
    }
  }
}

test "the spells add up to exactly a year" (thousandths: Thousandths) {
  for scale in [0.000_001, 0.001, 0.2] {
    expect poisson.divide_year(F64(thousandths) * scale).sum() == poisson.seconds_a_year
  }
}
