// Sums of money, which are exact to the cent.

pub type Usd = Decimal(2)

pub const max_budget: Usd = 10_000_000_000

// This would buy every useful spare for the largest airline, at the highest prices.
pub const ample_funds: Usd = 10_000_000_000_000

pub type Funds = Usd where 0 <= it <= ample_funds
pub type Price = Usd where 0.01 <= it <= 100_000_000, "Enter a price from $0.01 to $100,000,000."
pub type Budget = Usd where 0 <= it <= max_budget

// What the supplier adds to an order for delivering it.
pub type Charge = Usd where 0 <= it <= 1_000_000

// An order pays for one delivery however many spares it has, unless it has none.
pub fn delivery_for(spares: Int, charge: Charge) -> Charge {
  if spares > 0 { charge } else { 0 }
}

type WholeDollars = Decimal(0)

// Gives shares that add up, and that have no cents unless the amount does. There are none if the
// weights are all 0.
pub fn split(amount: Usd, weights: [Int]) -> List<Usd>? {
  claim (result is none) == (weights.any(it => it < 0) or weights.sum() == 0)
  claim if result is some(shares) {
    shares.size == weights.size and shares.sum(share => share.units) == amount.units
  }

  if amount.units % 100 != 0 { return amount.split_by_weights(weights) }
  shares = try WholeDollars.units(amount.units / 100).split_by_weights(weights)
  shares.map(share => Usd.units(share.units * 100))
}

// Reads an amount as someone might type it, such as 250000, $1,250.50, 750k or 1.5M.
pub fn read(typed: Str) -> Usd? {
  lowered = typed.trim().lower_ascii()
  amount = (lowered.strip_prefix("$") else lowered).trim()
  if amount.strip_suffix("k") is some(thousands) { return read_scaled(thousands.trim(), 1000) }
  if amount.strip_suffix("m") is some(millions) { return read_scaled(millions.trim(), 1_000_000) }
  read_scaled(amount, 1)
}

// A charge is typed as any other amount is, and a blank one is $0.
pub fn read_charge(typed: Str) -> Charge? {
  if typed.is_blank() { return 0 }
  Charge.of(try read(typed))
}

type EightPlaces = Decimal(8)

// An amount that isn't a whole number of cents is refused, and not rounded.
fn read_scaled(number: Str, scale: Int) -> Usd? {
  if not has_sound_commas(number) { return none }
  scaled = try (try EightPlaces.read(number.replace(",", ""))).units.checked_mul(scale)
  if scaled % 1_000_000 != 0 { return none }
  Usd.units(scaled / 1_000_000)
}

// Elsewhere "1,5" means one and a half, so it mustn't be taken for fifteen.
pub fn has_sound_commas(number: Str) -> Bool {
  (whole, fraction) = number.cut('.')
  groups = whole.split(',').list()
  first = groups[0]
  starts_well = groups.size == 1 or 1 <= first.size <= 3 and first[0] is '1'..='9'
  starts_well and not (fraction else "").has(',') and groups[1..].all(group => group.size == 3)
}
