import ./show

test "an amount can be typed in the usual ways" {
  expect read("250000") == 250_000
  expect read(" $1,250.50 ") == 1250.50
  expect read("750k") == 750_000
  expect read("$ 1.525 M") == 1_525_000
}

test "an amount that's unclear is refused" {
  typed = each("", "$", "k", "lots", "1,5", "1,50m", "1.2,000", "0.001", "9999999999m")
  expect read(typed) is none
}

test "a budget reads back as it's shown" (budget: Budget) {
  expect read(show.dollars(budget)) == budget
}

test "shares only have cents if the amount does" {
  expect split(100, [1, 0, 2]) == [33, 0, 67]
  expect split(100.01, [1, 0, 2]) == [33.34, 0, 66.67]
  expect split(100, [0, 0]) is none
}

test "half a million with a decimal comma isn't taken for 500 million" {
  expect read("0,500m") is none
}

test "commas are taken just where the page would write them" {
  digits = each("500", "0500", "1500", "00500", "12500", "123500", "1234500")
  number = digits.to_int() else panic("they're digits")
  commas = each(1..128)  // Each bit puts a comma before one digit.
  var typed = ""
  for at in 0..digits.size {
    if (commas >> at) & 1 == 1 { typed.add(",") }
    typed.add(digits[at..at + 1])
  }

  is_sound = typed == digits or typed == number.with_commas()
  expect read(typed) == if is_sound { some(Usd.units(number * 100)) } else { none }
}

test "a delivery charge is from $0 to $1,000,000, and blank is $0" {
  expect read_charge(each("", "  ", "0", "$0.00")) == 0
  expect read_charge("$750.50") == 750.50 and read_charge("1k") == 1000
  expect read_charge(each("1,000,000", "1m")) == 1_000_000
  expect read_charge(each("-5", "-0.01", "free", "$", "10.005", "1,5", "1,000,000.01")) is none
}
