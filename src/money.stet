// Exact amounts of money.

// An amount in any currency that has cents. In C, 150 means 1.50.
pub type Money = Decimal(2)

// The limit on each of a trip's totals. It leaves room to add several of them in 64 bits.
pub const max_amount: Money = 10_000_000_000_000_000

// Money that has been checked.
pub type Amount = Money where 0 <= it <= max_amount
