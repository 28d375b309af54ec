// Exact amounts of money.

import ./problem { Problem }

// An amount in any currency that has cents. In C, 150 means 1.50.
pub type Money = Decimal(2)

// The limit on each of a trip's totals. It leaves room to add several of them in 64 bits.
pub const max_amount: Money = 10_000_000_000_000_000

// The other claims share this constant with the code, so this ties it to the limit in NOTES.md.
claim max_amount.units == 1_000_000_000_000_000_000

// Money that has been checked.
pub type Amount = Money where 0 <= it <= max_amount

// Adds to a running total, and fails if that would leave its range.
pub fn add_to(total: Amount, amount: Money) -> Amount {
  Amount.of(amount.checked_add(total) else fail Problem.too_large) else fail Problem.too_large
}

// A percentage. In C, 4250 means 42.5%.
pub type Percent = Decimal(2)

// A percentage that has been checked.
pub type Portion = Percent where 0 <= it <= 100

// Takes a percentage of an amount, and rounds it down to a cent.
pub fn portion_of(amount: Amount, portion: Portion) -> Amount {
  claim result.units == amount.units * portion.units / 10_000
  claim result <= amount

  Money.units(Int(i128(amount.units) * portion.units / 10_000))
}

pub spec fn part_down(amount: Int, weight: Int, whole: Int) -> Int {
  if whole > 0 { amount * weight / whole } else { 0 }
}

pub spec fn part_up(amount: Int, weight: Int, whole: Int) -> Int {
  if whole > 0 { (amount * weight + whole - 1) / whole } else { 0 }
}

// Whether each part is its exact share of the amount, rounded one way or the other.
pub spec fn is_fair_split(parts: [Money], amount: Int, weights: [Int]) -> Bool {
  parts.size == weights.size and every i, weight in weights {
    part_down(amount, weight, weights.sum())
      <= parts[i].units
      <= part_up(amount, weight, weights.sum())
  }
}

// Splits an amount in proportion to the weights. If they're all zero, so is each part.
pub fn split(amount: Money, weights: [Int]) -> List<Money> {
  proved require amount >= 0
  proved require every weight in weights { weight >= 0 }
  claim result.size == weights.size
  claim is_fair_split(result, amount.units, weights)
  claim result.sum() == if weights.any(weight => weight > 0) { amount } else { 0 }
  claim every i, part in result {
    0 <= part <= if weights[i] > 0 { amount } else { 0 }
  }

  claim if amount.units <= weights.sum() {
    every i, part in result { part.units <= weights[i] }
  }

  claim every i, part in result {
    part.units * weights.sum() <= amount.units * weights[i] + weights.sum()
  }

  if weights.all(weight => weight == 0) { return List.filled(weights.size, Money(0)) }
  amount.split_by_weights(weights) else never
}
