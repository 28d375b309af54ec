// The terms in which `settle` promises what the common and crew accounts do. They check the code in
// split.stet, and none of them is ever run.

import ../crewshare { Agreement, Settlement, Trip }
import ./expenses { assigned_to, has_one_side_each }
import ./money { Money, Percent }
import ./split { Account, Loss }

// Whether each expense came off its own side, and the crew's shares add up to all that theirs left.
pub spec fn is_split_as_agreed(settled: Settlement, trip: Trip, agreement: Agreement) -> Bool {
  (common, crew, owner) = (settled.split.common, settled.split.crew, settled.owner)
  has_one_side_each(agreement.cost_rules)
    and common.income == settled.sales
    and common.expenses.units == assigned_to(:common, trip.expenses, agreement.cost_rules)
    and crew.expenses.units == assigned_to(:crew, trip.expenses, agreement.cost_rules)
    and owner.expenses.units == assigned_to(:owner, trip.expenses, agreement.cost_rules)
    and adds_up(common)
    and owner.share.units == common.left.units * agreement.owner_percent.units / 10_000
    and crew.income == common.left - owner.share
    and adds_up(crew)
    and settled.crew.sum(slip => slip.share) == crew.left
}

spec fn adds_up(account: Account) -> Bool {
  account.income + account.shortfall == account.expenses + account.recovered + account.left
    and account.shortfall.units == max(account.expenses.units - account.income.units, 0)
}

// Whether no more was recovered than was owed, and what's carried is exactly what's still owed.
pub spec fn keeps_track_of_losses(settled: Settlement, brought: Loss) -> Bool {
  (common, crew) = (settled.split.common, settled.split.crew)
  common.recovered <= brought.common
    and crew.recovered <= brought.crew
    and settled.carried.common + common.recovered == brought.common + common.shortfall
    and settled.carried.crew + crew.recovered == brought.crew + crew.shortfall
    and settled.owner.recovered == common.recovered + crew.recovered
    and settled.owner.advanced == common.shortfall + crew.shortfall
}

// Whether an account repaid all of its loss, or else all that the agreement lets it.
pub spec fn recovers_as_agreed(account: Account, loss: Money, percent: Percent) -> Bool {
  surplus = max(account.income.units - account.expenses.units, 0)
  account.recovered.units == min(loss.units, surplus * percent.units / 10_000)
}
