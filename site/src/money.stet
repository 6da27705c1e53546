// Sums of money, which are exact to the cent.

pub type Usd = Decimal(2)
pub type Price = Usd where 0.01 <= it <= 100_000_000, "Enter a price from $0.01 to $100,000,000."
pub type Budget = Usd where 0 <= it <= 10_000_000_000, "Enter a budget from $0 to $10,000,000,000."
