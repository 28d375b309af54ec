// Exact amounts of money.

import ./problem { Problem }

// An amount in any currency that has cents. In C, 150 means 1.50.
pub type Money = Decimal(2)

// The limit on each of a trip's totals. It leaves room to add several of them in 64 bits.
pub const max_amount: Money = 10_000_000_000_000_000

// The other claims share this constant with the code, so this ties it to the limit in NOTES.md.
claim max_amount.units == 1_000_000_000_000_000_000

// Money that has been checked.
pub type Amount = Money where 0 <= it <= max_amount

// Adds to a running total, and fails if that would leave its range.
pub fn add_to(total: Amount, amount: Money) -> Amount {
  Amount.of(amount.checked_add(total) else fail Problem.too_large) else fail Problem.too_large
}

// A percentage. In C, 4250 means 42.5%.
pub type Percent = Decimal(2)

// A percentage that has been checked.
pub type Portion = Percent where 0 <= it <= 100

// Takes a percentage of an amount, and rounds it down to a cent.
pub fn portion_of(amount: Amount, portion: Portion) -> Amount {
  claim result.units == amount.units * portion.units / 10_000
  claim result <= amount

  Money.units(Int(i128(amount.units) * portion.units / 10_000))
}
