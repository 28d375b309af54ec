// Divides a trip's sales between the owner and the crew as a whole. The owner's expenses are never
// passed to this module, so they can't change what the crew gets.

import ./money { Amount, Portion, portion_of }

// What happened to a sum of money that had expenses to pay.
pub data Account {
  // What there was to begin with.
  income: Amount,
  expenses: Amount,
  // What the owner had to advance, because the income didn't cover the expenses.
  shortfall: Amount,
  // What's left to divide.
  left: Amount,
}

pub data Split {
  // The sales, less the common expenses.
  common: Account,
  // The owner's part of what `common` left.
  owner_share: Amount,
  // The crew's part of what `common` left, less the crew's expenses.
  crew: Account,
}

pub fn split_sales(
  sales: Amount,
  common_expenses: Amount,
  crew_expenses: Amount,
  owner_portion: Portion,
) -> Split {
  common = pay_from(sales, common_expenses)
  owner_share = portion_of(common.left, owner_portion)
  Split { common, owner_share, crew: pay_from(common.left - owner_share, crew_expenses) }
}

fn pay_from(income: Amount, expenses: Amount) -> Account {
  shortfall = max(expenses - income, 0)
  Account { income, expenses, shortfall, left: income + shortfall - expenses }
}
