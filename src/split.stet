// Divides a trip's sales between the owner and the crew as a whole. The owner's expenses are never
// passed to this module, so they can't change what the crew gets, now or through a carried loss.

import ./money { Amount, Money, Portion, add_to, max_amount, portion_of }
import ./problem { Problem }

// What the owner has advanced on poor trips, and not yet had back. There are two balances so that
// each is recovered from the side whose expenses it paid. In C, they're in cents.
pub data Loss { common: Money, crew: Money }

// What happened to a sum of money that had expenses to pay. In C, it's all in cents.
pub data Account {
  // What there was to begin with.
  income: Amount,
  expenses: Amount,
  // What the owner had to advance, because the income didn't cover the expenses.
  shortfall: Amount,
  // What went back to the owner, for the losses of earlier trips.
  recovered: Amount,
  // What's left to divide.
  left: Amount,
}

// How the sales were divided. In C, it's all in cents.
pub data Split {
  // The sales, less the common expenses and loss.
  common: Account,
  // The owner's part of what `common` left.
  owner_share: Amount,
  // The crew's part of what `common` left, less the crew's expenses and loss.
  crew: Account,
}

// What one account has to pay: this trip's expenses, and then the loss from earlier trips.
pub data Outgoings { expenses: Amount, loss: Amount }

pub fn Outgoings.new(expenses: Amount, loss: Money) -> Outgoings {
  if loss < 0 { fail Problem.negative_loss }
  Outgoings { expenses, loss: Amount.of(loss) else fail Problem.too_large }
}

pub fn split_sales(
  sales: Amount,
  common_outgoings: Outgoings,
  crew_outgoings: Outgoings,
  owner_portion: Portion,
  recovery_portion: Portion,
) -> Split {
  common = pay_from(sales, common_outgoings, recovery_portion)
  owner_share = portion_of(common.left, owner_portion)
  crew = pay_from(common.left - owner_share, crew_outgoings, recovery_portion)
  Split { common, owner_share, crew }
}

fn pay_from(income: Amount, outgoings: Outgoings, recovery_portion: Portion) -> Account {
  shortfall = max(outgoings.expenses - income, 0)
  surplus = max(income - outgoings.expenses, 0)
  recovered = min(outgoings.loss, portion_of(surplus, recovery_portion))
  Account { income, expenses: outgoings.expenses, shortfall, recovered, left: surplus - recovered }
}

// The loss to carry to the next trip, given the one that was brought to this. It fails if the
// next trip would have to refuse that loss.
pub fn Split.loss_after(self, brought: Loss) -> Loss {
  proved require 0 <= brought.common <= max_amount and 0 <= brought.crew <= max_amount

  Loss {
    common: add_to(@common.shortfall, brought.common - @common.recovered),
    crew: add_to(@crew.shortfall, brought.crew - @crew.recovered),
  }
}
