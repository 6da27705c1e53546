// How many units of a part are away for repair at once.
//
// If failures come at random, that number follows a Poisson distribution, whose mean is the rate of
// failures times the average repair time. That holds however much repair times vary (Palm's
// theorem). This is the only step of a forecast that isn't done in whole numbers.

pub const days_a_year = 365
pub const seconds_a_day = 86_400
pub const seconds_a_year = days_a_year * seconds_a_day

pub type PartOfYear = Int where 0 <= it <= seconds_a_year

// Divides up a year. Item n is the number of seconds for which exactly n units are in repair, and
// the list ends where that rounds to nothing.
pub fn divide_year(mean: F64) -> List<PartOfYear> {
  claim result.sum() == 365 * 24 * 60 * 60

  if mean <= 0.0 { return [seconds_a_year] }

  var spells = List<PartOfYear>()
  loop {
    seconds = (chance_of(spells.size, mean) * F64(seconds_a_year)).round()
    if seconds < 1.0 and F64(spells.size) > mean { break }
    spells.push(seconds.to_int_clamped(0, seconds_a_year))
  }

  // Rounding gains or loses a few seconds, which would be multiplied by all the units in repair. So
  // the likeliest count makes up the difference.
  likeliest = mean.floor().to_int_clamped(0, spells.size - 1)
  spells[likeliest] += seconds_a_year - spells.sum()
  spells
}

// This works in logarithms, since e^-mean is too small for a float once the mean is over 745.
fn chance_of(count: Int, mean: F64) -> F64 {
  (F64(count) * mean.ln() - mean - F64(count + 1).ln_gamma()).exp()
}
