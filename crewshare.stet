// Turns a boat's auction sales into owner and crew shares.

// A panic would abort the office program. This isn't `must not panic` only because std's
// `split_by_weights` has guards that aren't proved.
must only panic explicitly

part src/proofs/crewshare

import ./src/accounts { is_split_as_agreed, keeps_track_of_losses, recovers_as_agreed }
import ./src/auction { Correction, Lot, Sale, is_sale_of, price_lots, total_value }
import ./src/crew { Member, differ_only_in_charges, minimum_of }
import ./src/crew_checks { check_charges, check_crew_list, check_minimums, check_someone_aboard }
import ./src/crew_slips {
  are_bonuses_fair, are_shares_fair, are_slips_for, bonus_earned, crew_slips, cuts_ignore_charges,
  have_same_earnings, is_bonus_paid, is_in_proportion, nobody_is_passed_over,
}
import ./src/days { CatchDay, are_days_of, catch_by_day, in_order, is_value_of }
import ./src/expenses { CostRule, Expense, total_costs }
import ./src/logbook { LogEntry }
import ./src/money { Amount, Money, Percent, Portion, max_amount, portion_of }
import ./src/owner_slip { owner_slip, owner_slip_adds_up }
import ./src/problem { MemberId, Problem }
import ./src/refusals { are_figures_valid, is_loss_valid, is_true_of }
import ./src/split { Loss, Outgoings, Split, split_sales }

// The office's records of one trip.
pub data Trip {
  lots: List<Lot>,
  corrections: List<Correction>,
  expenses: List<Expense>,
  crew: List<Member>,
  // Each day's catch, in any order. Only mixed lots draw on it, so it may be empty. It's taken as
  // the whole record of this trip, and of no other.
  logbook: List<LogEntry> = [],
}

// The owner pays the skipper this percentage of what the common account has left above the
// threshold. Leave both 0 for no bonus.
pub data Bonus {
  // In C, it's in hundredths of a percent, so 500 is 5%.
  percent: Percent,
  // In C, it's in cents.
  threshold: Money,
}

// A boat's sharing agreement.
pub data Agreement {
  // The owner's part of what's left after the common costs. The crew gets the rest. In C, it's in
  // hundredths of a percent, so 4000 is 40%.
  owner_percent: Percent,
  // The most that earlier losses may take of what an account has left after its expenses. In C,
  // it's in hundredths of a percent, so 10000 recovers them as soon as possible, and 0 never does.
  recovery_percent: Percent,
  skipper_bonus: Bonus,
  // Who pays for each category of expense.
  cost_rules: List<CostRule>,
}

// What one crew member is owed. In C, its money is in cents.
pub data CrewSlip {
  member: MemberId,
  days_aboard: Int,
  // What the catch of their days aboard sold for.
  catch_aboard: Money,
  // Their part of what the crew's account left.
  share: Money,
  // Their part of the skipper's bonus.
  bonus: Money,
  // What the owner adds to bring them up to their minimum.
  guarantee: Money,
  // What to pay them, once `charges_taken` has come off.
  payout: Money,
  // What came off for their personal charges, to mark paid in their account. It's less than the
  // charges if those would take them below their minimum, or below 0, and the rest is still owed.
  charges_taken: Money,
}

// The owner's share, less all that it has to pay and plus `charges_taken`, is a payout or else a
// top-up. In C, it's all in cents.
pub data OwnerSlip {
  share: Money,
  expenses: Money,
  // What the skippers got as a bonus.
  bonuses: Money,
  // What it took to bring the crew up to their minimums.
  guarantees: Money,
  // The common and crew expenses that the sales didn't cover.
  advanced: Money,
  // What to pay the owner.
  payout: Money,
  // What the owner has to pay in.
  top_up: Money,
  // Earlier losses that this trip repays. Pay this to the owner too, as it isn't in `payout`.
  recovered: Money,
  // The personal charges that came off the crew's slips. `payout` and `top_up` already count this.
  charges_taken: Money,
}

// Everything that was worked out for one trip. In C, its money is in cents.
pub data Settlement {
  // Each lot after its corrections, in the order given.
  lots: List<Sale>,
  sales: Money,
  // The expenses of all three sides.
  expenses: Money,
  // How the sales were divided between the owner and the crew.
  split: Split,
  owner: OwnerSlip,
  // A slip for each crew member, in the order given.
  crew: List<CrewSlip>,
  // Keep this, and pass it in with the boat's next trip.
  carried: Loss,
  // Each day of catch once, in order. Check these before you pay, as a wrong logbook shows here.
  days: List<CatchDay>,
}

// Works out everyone's slip for one trip. `brought` is the loss that the boat's previous trip
// carries, in its latest settlement, or zeros if there wasn't one.
export fn settle(trip: Trip, agreement: Agreement, brought: Loss) -> Settlement fails Problem {
  // A mistake is always refused. Good figures are always settled, unless the guarantees could come
  // to more than can be counted.
  claim if succeeds {
    are_figures_valid(trip, agreement, brought) and result.owner.guarantees <= max_amount
  }

  claim if are_figures_valid(trip, agreement, brought)
      and trip.crew.sum(member => minimum_of(member)) <= max_amount.units {
    succeeds
  }

  // A refusal never sends the office to a figure that's right.
  claim if fails problem {
    is_true_of(problem, trip, agreement, brought) or problem is :too_large
  }

  // Sales plus any top-up equal expenses, recovered losses and payouts.
  claim if succeeds {
    result.sales + result.owner.top_up
      == result.expenses
        + result.owner.recovered
        + result.owner.payout
        + result.crew.sum(slip => slip.payout)
  }

  // The sales and expenses in that sum are the trip's own.
  claim if succeeds {
    result.lots.size == trip.lots.size
      and every i, lot in trip.lots { is_sale_of(result.lots[i], lot, trip.corrections) }
  }

  claim if succeeds { result.sales == result.lots.sum(sale => sale.value) }
  claim if succeeds {
    result.expenses == trip.expenses.sum(expense => expense.amount)
  }

  // The days are those that the lots draw on, and they share out every cent of the sales.
  claim if succeeds { are_days_of(result.days, trip.lots, trip.logbook) }
  claim if succeeds { result.days.sum(caught => caught.value) == result.sales }
  claim if succeeds {
    every caught in result.days {
      is_value_of(caught.day, caught.value.units, result.lots, trip.logbook)
    }
  }

  // Whatever they owe, nobody in the crew is asked for money or paid less than their minimum. This
  // follows from `are_slips_for`, below, but it must always hold, so it's said plainly too.
  claim if succeeds {
    result.crew.size == trip.crew.size and every i, member in trip.crew {
      result.crew[i].payout >= 0 and result.crew[i].payout.units >= minimum_of(member)
    }
  }

  // The owner is paid or pays in, and never both. They get just what came off the crew's slips.
  claim if succeeds { min(result.owner.payout, result.owner.top_up) == 0 }
  claim if succeeds { owner_slip_adds_up(result.owner, result.crew) }
  claim if succeeds { result.owner.share == result.split.owner_share }

  // Each expense comes off its own side, and the rest is divided as agreed.
  claim if succeeds { is_split_as_agreed(result, trip, agreement) }

  // Each crew member shares only in the catch of their own days, and gets their fair part of it.
  claim if succeeds { are_slips_for(result.crew, trip.crew, result.days) }
  claim if succeeds {
    every slip in result.crew { is_in_proportion(slip, result.split.crew.left, result.days) }
  }

  claim if succeeds {
    are_shares_fair(result.crew, result.split.crew.left, trip.crew, result.days)
  }

  claim if succeeds { nobody_is_passed_over(result.crew, trip.crew, result.days) }

  // The bonus goes to the skippers who were aboard for the catch.
  claim if succeeds {
    earned = bonus_earned(agreement.skipper_bonus, result.split.common.left)
    are_bonuses_fair(result.crew, earned, trip.crew, result.days)
      and is_bonus_paid(result.crew, earned, trip.crew, result.days)
  }

  // A loss is repaid as agreed, and never twice. The rest can always be brought to the next trip.
  claim if succeeds { is_loss_valid(result.carried) }
  claim if succeeds { keeps_track_of_losses(result, brought) }
  claim if succeeds {
    recovers_as_agreed(result.split.common, brought.common, agreement.recovery_percent)
      and recovers_as_agreed(result.split.crew, brought.crew, agreement.recovery_percent)
  }

  // Most of these steps can refuse the trip, so their order decides which of several mistakes is
  // named. NOTES.md lists them in this order.
  owner_portion = portion(agreement.owner_percent)
  recovery_portion = portion(agreement.recovery_percent)
  lots = price_lots(trip.lots, trip.corrections)
  sales = total_value(lots)
  costs = total_costs(trip.expenses, agreement.cost_rules)
  days_with_lots = catch_by_day(lots, trip.logbook)

  check_crew_list(trip.crew)
  check_someone_aboard(trip.crew, days_with_lots)
  check_charges(trip.crew)

  common_outgoings = Outgoings(costs.common, brought.common)
  crew_outgoings = Outgoings(costs.crew, brought.crew)
  split = split_sales(sales, common_outgoings, crew_outgoings, owner_portion, recovery_portion)
  bonus = agreement.skipper_bonus.earned_on(split.common.left)

  // A mistake in a loss or the bonus is named before one in a minimum, so this check comes later.
  check_minimums(trip.crew)

  days = in_order(days_with_lots)
  crew = crew_slips(trip.crew, days, split.crew.left, bonus)
  owner = owner_slip(split, costs.owner, crew)
  expenses = costs.common + costs.crew + costs.owner
  Settlement { lots, sales, expenses, split, owner, crew, carried: split.loss_after(brought), days }
}

// Says what's wrong, in English.
export fn explain(problem: Problem) -> Text { "{problem}" }

fn portion(percent: Percent) -> Portion { Portion.of(percent) else fail Problem.bad_percent }

fn Bonus.earned_on(self, net: Amount) -> Amount {
  if @threshold < 0 { fail Problem.negative_threshold }
  portion_of(max(net - @threshold, 0), portion(@percent))
}
