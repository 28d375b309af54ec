// Turns a boat's auction sales into owner and crew shares.

// A panic would abort the office program. This isn't `must not panic` only because std's
// `split_by_weights` has guards that aren't proved.
must only panic explicitly

part src/proofs/crewshare

import ./src/auction {
  Correction, Day, Lot, Sale, are_lots_valid, is_sale_of, is_true_of_lots, price_lots, total_value,
  worth_of,
}
import ./src/crew {
  Member, are_charges_valid, check_charges, check_crew, differ_only_in_charges, has_sharer,
  is_crew_valid, is_minimum_valid, is_true_of_crew, minimum_of,
}
import ./src/days {
  CatchDay, catch_by_day, draws_on, has_days, in_order, is_true_of_mix, is_value_of,
}
import ./src/expenses {
  CostRule, Expense, are_expenses_valid, assigned_to, has_one_side_each, is_true_of_costs,
  total_costs,
}
import ./src/legs {
  catch_aboard, caught_with, is_fair_part, legs_ignore_charges, legs_of, spec_legs_of, share_out,
}
import ./src/logbook { LogEntry, is_logbook_valid }
import ./src/money { Amount, Money, Percent, Portion, add_to, max_amount, portion_of }
import ./src/problem { MemberId, Problem }
import ./src/split { Account, Loss, Outgoings, Split, split_sales }

// The office's records of one trip.
pub data Trip {
  lots: List<Lot>,
  corrections: List<Correction>,
  expenses: List<Expense>,
  crew: List<Member>,
  // Each day's catch, in any order. Only mixed lots draw on it, so it may be empty. It's taken as
  // the whole record of this trip, and of no other.
  logbook: List<LogEntry> = [],
}

// The owner pays the skipper this percentage of what the common account has left above the
// threshold. Leave both 0 for no bonus.
pub data Bonus {
  // In C, it's in hundredths of a percent, so 500 is 5%.
  percent: Percent,
  // In C, it's in cents.
  threshold: Money,
}

// A boat's sharing agreement.
pub data Agreement {
  // The owner's part of what's left after the common costs. The crew gets the rest. In C, it's in
  // hundredths of a percent, so 4000 is 40%.
  owner_percent: Percent,
  // The most that earlier losses may take of what an account has left after its expenses. In C,
  // it's in hundredths of a percent, so 10000 recovers them as soon as possible, and 0 never does.
  recovery_percent: Percent,
  skipper_bonus: Bonus,
  // Who pays for each category of expense.
  cost_rules: List<CostRule>,
}

// What one crew member is owed. In C, its money is in cents.
pub data CrewSlip {
  member: MemberId,
  days_aboard: Int,
  // What the catch of their days aboard sold for.
  catch_aboard: Money,
  // Their part of what the crew's account left.
  share: Money,
  // Their part of the skipper's bonus.
  bonus: Money,
  // What the owner adds to bring them up to their minimum.
  guarantee: Money,
  // What to pay them, once `charges_taken` has come off.
  payout: Money,
  // What came off for their personal charges, to mark paid in their account. It's less than the
  // charges if those would take them below their minimum, or below 0, and the rest is still owed.
  charges_taken: Money,
}

// The owner's share, less all that it has to pay and plus `charges_taken`, is a payout or else a
// top-up. In C, it's all in cents.
pub data OwnerSlip {
  share: Money,
  expenses: Money,
  // What the skippers got as a bonus.
  bonuses: Money,
  // What it took to bring the crew up to their minimums.
  guarantees: Money,
  // The common and crew expenses that the sales didn't cover.
  advanced: Money,
  // What to pay the owner.
  payout: Money,
  // What the owner has to pay in.
  top_up: Money,
  // Earlier losses that this trip repays. Pay this to the owner too, as it isn't in `payout`.
  recovered: Money,
  // The personal charges that came off the crew's slips. `payout` and `top_up` already count this.
  charges_taken: Money,
}

// Everything that was worked out for one trip. In C, its money is in cents.
pub data Settlement {
  // Each lot after its corrections, in the order given.
  lots: List<Sale>,
  sales: Money,
  // The expenses of all three sides.
  expenses: Money,
  // How the sales were divided between the owner and the crew.
  split: Split,
  owner: OwnerSlip,
  // A slip for each crew member, in the order given.
  crew: List<CrewSlip>,
  // Keep this, and pass it in with the boat's next trip.
  carried: Loss,
  // Each day of catch once, in order. Check these before you pay, as a wrong logbook shows here.
  days: List<CatchDay>,
}

// Works out everyone's slip for one trip. `brought` is the loss that the boat's previous trip
// carries, in its latest settlement, or zeros if there wasn't one.
export fn settle(trip: Trip, agreement: Agreement, brought: Loss) -> Settlement fails Problem {
  // A mistake is always refused. Good figures are always settled, unless the guarantees could come
  // to more than can be counted.
  claim if succeeds {
    are_figures_valid(trip, agreement, brought) and result.owner.guarantees <= max_amount
  }

  claim if are_figures_valid(trip, agreement, brought)
      and trip.crew.sum(member => minimum_of(member)) <= max_amount.units {
    succeeds
  }

  // A refusal never sends the office to a figure that's right.
  claim if fails problem {
    is_true_of(problem, trip, agreement, brought) or problem is :too_large
  }

  // Sales plus any top-up equal expenses, recovered losses and payouts.
  claim if succeeds {
    result.sales + result.owner.top_up
      == result.expenses
        + result.owner.recovered
        + result.owner.payout
        + result.crew.sum(slip => slip.payout)
  }

  // The sales and expenses in that sum are the trip's own.
  claim if succeeds {
    result.lots.size == trip.lots.size
      and every i, lot in trip.lots { is_sale_of(result.lots[i], lot, trip.corrections) }
  }

  claim if succeeds { result.sales == result.lots.sum(sale => sale.value) }
  claim if succeeds {
    result.expenses == trip.expenses.sum(expense => expense.amount)
  }

  // The days are those that the lots draw on, and they share out every cent of the sales.
  claim if succeeds { are_days_of(result.days, trip) }
  claim if succeeds { result.days.sum(caught => caught.value) == result.sales }
  claim if succeeds {
    every caught in result.days {
      is_value_of(caught.day, caught.value.units, result.lots, trip.logbook)
    }
  }

  // Whatever they owe, nobody in the crew is asked for money or paid less than their minimum.
  claim if succeeds {
    result.crew.size == trip.crew.size and every i, member in trip.crew {
      result.crew[i].payout >= 0 and result.crew[i].payout.units >= minimum_of(member)
    }
  }

  // The owner is paid or pays in, and never both.
  claim if succeeds { min(result.owner.payout, result.owner.top_up) == 0 }

  claim if succeeds { owner_slip_adds_up(result.owner, result.crew) }
  claim if succeeds { result.owner.share == result.split.owner_share }
  claim if succeeds { is_split_as_agreed(result, trip, agreement) }
  claim if succeeds { are_slips_for(result.crew, trip.crew, result.days) }
  claim if succeeds {
    every slip in result.crew { is_in_proportion(slip, result.split.crew.left, result.days) }
  }

  claim if succeeds {
    are_shares_fair(result.crew, result.split.crew.left, trip.crew, result.days)
  }

  claim if succeeds { nobody_is_passed_over(result.crew, trip.crew, result.days) }
  claim if succeeds {
    earned = bonus_earned(agreement.skipper_bonus, result.split.common.left)
    are_bonuses_fair(result.crew, earned, trip.crew, result.days)
      and is_bonus_paid(result.crew, earned, trip.crew, result.days)
  }

  // What's carried can always be brought to the next trip.
  claim if succeeds { is_loss_valid(result.carried) }
  claim if succeeds { keeps_track_of_losses(result, brought) }
  claim if succeeds {
    recovers_as_agreed(result.split.common, brought.common, agreement.recovery_percent)
      and recovers_as_agreed(result.split.crew, brought.crew, agreement.recovery_percent)
  }

  // At full recovery, nobody divides an account's money while it still owes the owner.
  claim if succeeds and agreement.recovery_percent == 100 {
    min(result.split.common.left, result.carried.common) == 0
      and min(result.split.crew.left, result.carried.crew) == 0
  }

  owner_portion = portion(agreement.owner_percent)
  recovery_portion = portion(agreement.recovery_percent)
  lots = price_lots(trip.lots, trip.corrections)
  sales = total_value(lots)
  costs = total_costs(trip.expenses, agreement.cost_rules)
  days = days_of_catch(trip, lots)
  check_charges(trip.crew)
  common_outgoings = Outgoings(costs.common, brought.common)
  crew_outgoings = Outgoings(costs.crew, brought.crew)

  split = split_sales(sales, common_outgoings, crew_outgoings, owner_portion, recovery_portion)
  bonus = agreement.skipper_bonus.earned_on(split.common.left)
  crew = crew_slips(trip.crew, days, split.crew.left, bonus)
  owner = owner_slip(split, costs.owner, crew)
  expenses = costs.common + costs.crew + costs.owner
  Settlement { lots, sales, expenses, split, owner, crew, carried: split.loss_after(brought), days }
}

// Whether the office's figures are free of every mistake that NOTES.md lists.
spec fn are_figures_valid(trip: Trip, agreement: Agreement, brought: Loss) -> Bool {
  are_lots_valid(trip.lots, trip.corrections)
    and worth_of(trip.lots, trip.corrections) <= max_amount.units
    and are_expenses_valid(trip.expenses, agreement.cost_rules)
    and can_be_shared(trip)
    and (every member in trip.crew { is_minimum_valid(member) })
    and are_charges_valid(trip.crew)
    and are_percents_valid(agreement)
    and agreement.skipper_bonus.threshold >= 0
    and is_loss_valid(brought)
    and has_room_for_shortfalls(trip, agreement, brought)
}

// Whether the crew and the logbook make sense, and each lot has its days and someone to share them.
spec fn can_be_shared(trip: Trip) -> Bool {
  is_crew_valid(trip.crew)
    and is_logbook_valid(trip.logbook)
    and every lot in trip.lots { has_days(lot.mixed, trip.logbook) and is_manned(lot, trip) }
}

// Whether someone with a share was aboard on each day that a lot draws on.
spec fn is_manned(lot: Lot, trip: Trip) -> Bool {
  every day: Day {
    if draws_on(day, lot.caught_on, lot.mixed, trip.logbook) {
      any member in trip.crew { member.shares > 0 and member.was_aboard(day) }
    }
  }
}

spec fn are_percents_valid(agreement: Agreement) -> Bool {
  0 <= agreement.owner_percent <= 100
    and 0 <= agreement.recovery_percent <= 100
    and 0 <= agreement.skipper_bonus.percent <= 100
}

spec fn is_loss_valid(loss: Loss) -> Bool {
  0 <= loss.common <= max_amount and 0 <= loss.crew <= max_amount
}

// Whether each loss stays within the limit when the expenses that its account can't cover are
// added.
spec fn has_room_for_shortfalls(trip: Trip, agreement: Agreement, brought: Loss) -> Bool {
  (expenses, rules) = (trip.expenses, agreement.cost_rules)
  balance = worth_of(trip.lots, trip.corrections) - assigned_to(:common, expenses, rules)
  surplus = max(balance, 0)
  net = surplus - min(brought.common.units, surplus * agreement.recovery_percent.units / 10_000)
  crew_income = net - net * agreement.owner_percent.units / 10_000
  brought.common.units - balance <= max_amount.units
    and brought.crew.units + assigned_to(:crew, expenses, rules) - crew_income <= max_amount.units
}

// Whether the figures really have the mistake that a problem describes, in the entry that it names.
spec fn is_true_of(problem: Problem, trip: Trip, agreement: Agreement, brought: Loss) -> Bool {
  match problem {
    :bad_percent => not are_percents_valid(agreement)
    :negative_threshold => agreement.skipper_bonus.threshold < 0
    :negative_loss => brought.common < 0 or brought.crew < 0
    else => is_true_of_lots(problem, trip.lots, trip.corrections)
      or is_true_of_costs(problem, trip.expenses, agreement.cost_rules)
      or is_true_of_crew(problem, trip.crew)
      or is_true_of_catch(problem, trip)
  }
}

spec fn is_true_of_catch(problem: Problem, trip: Trip) -> Bool {
  match problem {
    :nobody_aboard(id) => any lot in trip.lots { lot.id == id and not is_manned(lot, trip) }
    :backward_span(_) | :nothing_logged(_) => any lot in trip.lots {
      is_true_of_mix(problem, lot.id, lot.mixed, trip.logbook)
    }
    :negative_entry(species) => any entry in trip.logbook {
      entry.species == species and entry.weight < 0
    }
    else => false
  }
}

// Whether the days that the lots draw on are listed once each, in order, and no other day is.
spec fn are_days_of(days: [CatchDay], trip: Trip) -> Bool {
  (every i in 1..days.size { days[i - 1].day < days[i].day }) and every day: Day {
    days.any(caught => caught.day == day)
      == trip.lots.any(lot => draws_on(day, lot.caught_on, lot.mixed, trip.logbook))
  }
}

// Whether the owner pays and gets just what the crew's slips show, and the slip's lines come to its
// payout or top-up.
spec fn owner_slip_adds_up(owner: OwnerSlip, crew: [CrewSlip]) -> Bool {
  owner.bonuses == crew.sum(slip => slip.bonus)
    and owner.guarantees == crew.sum(slip => slip.guarantee)
    and owner.charges_taken == crew.sum(slip => slip.charges_taken)
    and owner.payout - owner.top_up
      == owner.share
        - owner.expenses
        - owner.bonuses
        - owner.guarantees
        - owner.advanced
        + owner.charges_taken
}

// Whether each expense came off its own side, and the crew's shares add up to all that theirs left.
spec fn is_split_as_agreed(settled: Settlement, trip: Trip, agreement: Agreement) -> Bool {
  (common, crew, owner) = (settled.split.common, settled.split.crew, settled.owner)
  has_one_side_each(agreement.cost_rules)
    and common.income == settled.sales
    and common.expenses.units == assigned_to(:common, trip.expenses, agreement.cost_rules)
    and crew.expenses.units == assigned_to(:crew, trip.expenses, agreement.cost_rules)
    and owner.expenses.units == assigned_to(:owner, trip.expenses, agreement.cost_rules)
    and adds_up(common)
    and owner.share.units == common.left.units * agreement.owner_percent.units / 10_000
    and crew.income == common.left - owner.share
    and adds_up(crew)
    and settled.crew.sum(slip => slip.share) == crew.left
}

spec fn adds_up(account: Account) -> Bool {
  account.income + account.shortfall == account.expenses + account.recovered + account.left
    and account.shortfall.units == max(account.expenses.units - account.income.units, 0)
}

// Whether no more was recovered than was owed, and what's carried is exactly what's still owed.
spec fn keeps_track_of_losses(settled: Settlement, brought: Loss) -> Bool {
  (common, crew) = (settled.split.common, settled.split.crew)
  common.recovered <= brought.common
    and crew.recovered <= brought.crew
    and settled.carried.common + common.recovered == brought.common + common.shortfall
    and settled.carried.crew + crew.recovered == brought.crew + crew.shortfall
    and settled.owner.recovered == common.recovered + crew.recovered
    and settled.owner.advanced == common.shortfall + crew.shortfall
}

// Whether an account repaid all of its loss, or else all that the agreement lets it.
spec fn recovers_as_agreed(account: Account, loss: Money, percent: Percent) -> Bool {
  surplus = max(account.income.units - account.expenses.units, 0)
  account.recovered.units == min(loss.units, surplus * percent.units / 10_000)
}

// Whether each crew member has a slip that keeps to their days aboard, minimum and charges.
spec fn are_slips_for(slips: [CrewSlip], crew: [Member], days: [CatchDay]) -> Bool {
  slips.size == crew.size and every i, member in crew {
    slips[i].member == member.id
      and keeps_to_own_catch(slips[i], member, days)
      and counts_days_aboard(slips[i], member)
      and is_paid_what_is_due(slips[i], member)
      and takes_own_charges(slips[i], member)
  }
}

// Neither a share nor a bonus is ever more than what was caught while its earner was aboard.
spec fn keeps_to_own_catch(slip: CrewSlip, member: Member, days: [CatchDay]) -> Bool {
  slip.catch_aboard.units == caught_with(member, days)
    and 0 <= slip.share <= slip.catch_aboard
    and 0 <= slip.bonus <= slip.catch_aboard
    and (member.is_skipper or slip.bonus == 0)
}

// Someone who was aboard for a tenth of the catch gets at most a tenth of the crew's money, give or
// take a cent for each day of catch.
spec fn is_in_proportion(slip: CrewSlip, pool: Money, days: [CatchDay]) -> Bool {
  whole = days.sum(caught => caught.value.units)
  slip.share.units * whole <= pool.units * slip.catch_aboard.units + days.size * whole
}

// Whether each leg's part of the crew's money went to those aboard, in the ratio of their shares.
spec fn are_shares_fair(slips: [CrewSlip], pool: Money, crew: [Member], days: [CatchDay]) -> Bool {
  shares = crew.map(member => member.shares)
  every i, slip in slips {
    is_fair_part(slip.share.units, pool.units, spec_legs_of(days, crew), shares, i)
  }
}

// Someone who was aboard for all of a shipmate's catch gets at least as much for each share as the
// shipmate does, give or take a cent on each slip for each leg.
spec fn nobody_is_passed_over(slips: [CrewSlip], crew: [Member], days: [CatchDay]) -> Bool {
  cents = spec_legs_of(days, crew).size
  slips.size == crew.size and every i, member in crew {
    every j, mate in crew {
      if every caught in days {
        member.was_aboard(caught.day) or not mate.was_aboard(caught.day)
      } {
        (slips[j].share.units - cents) * member.shares
          <= (slips[i].share.units + cents) * mate.shares
      }
    }
  }
}

spec fn bonus_earned(bonus: Bonus, net: Money) -> Int {
  max(net.units - bonus.threshold.units, 0) * bonus.percent.units / 10_000
}

// Whether each leg's part of the bonus went evenly to the skippers who were aboard.
spec fn are_bonuses_fair(slips: [CrewSlip], earned: Int, crew: [Member], days: [CatchDay]) -> Bool {
  skippers = crew.map(member => if member.is_skipper { 1 } else { 0 })
  every i, slip in slips {
    is_fair_part(slip.bonus.units, earned, spec_legs_of(days, crew), skippers, i)
  }
}

// The owner never pays more than the bonus, and keeps none of it if each day had a skipper aboard.
spec fn is_bonus_paid(slips: [CrewSlip], earned: Int, crew: [Member], days: [CatchDay]) -> Bool {
  paid = slips.sum(slip => slip.bonus).units
  was_skippered = every caught in days {
    any member in crew { member.is_skipper and member.was_aboard(caught.day) }
  }

  if was_skippered { paid == earned } else { paid <= earned }
}

spec fn counts_days_aboard(slip: CrewSlip, member: Member) -> Bool {
  slip.days_aboard == member.stints.sum(stint => stint.last - stint.first + 1)
}

// The payout is what they earned less their charges, or their minimum if that's more. The guarantee
// takes no account of the charges.
spec fn is_paid_what_is_due(slip: CrewSlip, member: Member) -> Bool {
  earned = slip.share.units + slip.bonus.units
  minimum = member.daily_minimum.units * slip.days_aboard
  slip.payout.units == max(earned - member.personal_charges.units, minimum)
    and earned + slip.guarantee.units == max(earned, minimum)
}

// The slip shows just what came off the pay, which is never more than they owe.
spec fn takes_own_charges(slip: CrewSlip, member: Member) -> Bool {
  slip.payout + slip.charges_taken == slip.share + slip.bonus + slip.guarantee
    and 0 <= slip.charges_taken <= member.personal_charges
}

// Says what's wrong, in English.
export fn explain(problem: Problem) -> Text { "{problem}" }

fn portion(percent: Percent) -> Portion { Portion.of(percent) else fail Problem.bad_percent }

fn Bonus.earned_on(self, net: Amount) -> Amount {
  if @threshold < 0 { fail Problem.negative_threshold }
  portion_of(max(net - @threshold, 0), portion(@percent))
}

// Returns the days of catch in order, and fails unless the crew has someone to share each of them.
fn days_of_catch(trip: Trip, sales: [Sale]) -> List<CatchDay> {
  proved require sales.sum(sale => sale.value) <= max_amount
  proved require sales.size == trip.lots.size
    and every i, lot in trip.lots { is_sale_of(sales[i], lot, trip.corrections) }
  claim succeeds == can_be_shared(trip)
  claim if fails problem {
    is_true_of_catch(problem, trip) or is_true_of_crew(problem, trip.crew) or problem is :too_large
  }

  claim if succeeds { are_days_of(result, trip) }
  claim if succeeds {
    result.sum(caught => caught.value) == sales.sum(sale => sale.value)
  }

  claim if succeeds {
    every caught in result {
      is_value_of(caught.day, caught.value.units, sales, trip.logbook)
    }
  }

  claim if succeeds {
    every caught in result { has_sharer(trip.crew, caught.day) }
  }

  catches = catch_by_day(sales, trip.logbook)
  prove every caught in catches {
    any lot in trip.lots {
      lot.id == caught.first_lot and draws_on(caught.day, lot.caught_on, lot.mixed, trip.logbook)
    }
  }

  prove every lot in trip.lots {
    every day: Day {
      if draws_on(day, lot.caught_on, lot.mixed, trip.logbook) {
        any caught in catches { caught.day == day }
      }
    }
  }

  check_crew(trip.crew, catches)
  in_order(catches)
}

// Whether, to the odd cent, the shares and bonuses depend on the crew only through the legs and the
// weights.
spec fn are_cut_from_legs(
  slips: List<CrewSlip>,
  crew: List<Member>,
  days: List<CatchDay>,
  pool: Amount,
  bonus: Amount,
) -> Bool {
  opaque
  legs = legs_of(days, crew)
  slips.map(slip => slip.share) == share_out(pool, legs, crew.map(member => member.shares))
    and slips.map(slip => slip.bonus)
      == share_out(bonus, legs, crew.map(member => if member.is_skipper { 1 } else { 0 }))
}

fn crew_slips(
  crew: [Member],
  days: [CatchDay],
  pool: Amount,
  skipper_bonus: Amount,
) -> List<CrewSlip> {
  proved require days.sum(caught => caught.value) <= max_amount
  proved require pool <= days.sum(caught => caught.value)
    and skipper_bonus <= days.sum(caught => caught.value)
  proved require every member in crew { member.shares >= 0 }
  proved require every caught in days { has_sharer(crew, caught.day) }
  proved require are_charges_valid(crew)
  claim succeeds == every member in crew { is_minimum_valid(member) }
  claim if fails problem { is_true_of_crew(problem, crew) or problem is :too_large }
  claim if succeeds {
    result.sum(slip => slip.guarantee).units <= crew.sum(member => minimum_of(member))
  }

  claim if succeeds { are_slips_for(result, crew, days) }
  claim if succeeds {
    every slip in result { is_in_proportion(slip, pool, days) }
  }

  claim if succeeds { are_shares_fair(result, pool, crew, days) }
  claim if succeeds { nobody_is_passed_over(result, crew, days) }
  claim if succeeds { result.sum(slip => slip.share) == pool }
  claim if succeeds {
    result.sum(slip => slip.payout) + result.sum(slip => slip.charges_taken)
      == pool + result.sum(slip => slip.bonus) + result.sum(slip => slip.guarantee)
  }

  claim if succeeds { are_bonuses_fair(result, skipper_bonus.units, crew, days) }
  claim if succeeds { is_bonus_paid(result, skipper_bonus.units, crew, days) }
  claim if succeeds { result.sum(slip => slip.bonus) <= skipper_bonus }
  claim if succeeds { result.sum(slip => slip.charges_taken) <= max_amount }
  claim if succeeds { are_cut_from_legs(result, crew, days, pool, skipper_bonus) }

  legs = legs_of(days, crew)
  shares = share_out(pool, legs, crew.map(member => member.shares))
  bonuses =
    share_out(skipper_bonus, legs, crew.map(member => if member.is_skipper { 1 } else { 0 }))

  var slips = List<CrewSlip>()
  for i, member in crew {
    invariant every earlier in crew[..i] { is_minimum_valid(earlier) }
    invariant slips.sum(slip => slip.guarantee).units
      <= crew[..i].sum(earlier => minimum_of(earlier))
    invariant slips.sum(slip => slip.charges_taken)
      <= crew[..i].sum(earlier => earlier.personal_charges)
    invariant are_slips_for(slips, crew[..i], days)
    invariant every slip in slips { is_in_proportion(slip, pool, days) }
    invariant every at, slip in slips { slip.share == shares[at] and slip.bonus == bonuses[at] }
    invariant slips.sum(slip => slip.share) == shares[..i].sum()
    invariant slips.sum(slip => slip.bonus) == bonuses[..i].sum()

    (share, bonus) = (shares[i], bonuses[i])
    above_minimum = share + bonus - member.minimum()
    guarantee = max(-above_minimum, 0)
    charges_taken = min(member.personal_charges, max(above_minimum, 0))
    slips.push(CrewSlip {
      member: member.id,
      days_aboard: member.days_aboard(),
      catch_aboard: catch_aboard(legs, i),
      share,
      bonus,
      guarantee,
      payout: share + bonus + guarantee - charges_taken,
      charges_taken,
    })
  }

  slips
}

fn owner_slip(split: Split, expenses: Amount, crew: [CrewSlip]) -> OwnerSlip {
  proved require 0 <= crew.sum(slip => slip.bonus) <= max_amount
  proved require crew.sum(slip => slip.charges_taken) <= max_amount
  proved require every slip in crew {
    slip.bonus >= 0 and slip.guarantee >= 0 and slip.charges_taken >= 0
  }

  claim succeeds == (crew.sum(slip => slip.guarantee) <= max_amount)
  claim if fails problem { problem is :too_large }
  claim if succeeds {
    owner_slip_adds_up(result, crew) and min(result.payout, result.top_up) == 0
  }

  claim if succeeds {
    result.share == split.owner_share
      and result.expenses == expenses
      and result.advanced == split.common.shortfall + split.crew.shortfall
      and result.recovered == split.common.recovered + split.crew.recovered
  }

  var guarantees: Amount = 0
  for slip in crew { guarantees = add_to(guarantees, slip.guarantee) }

  bonuses = crew.sum(slip => slip.bonus)
  advanced = split.common.shortfall + split.crew.shortfall
  charges_taken = crew.sum(slip => slip.charges_taken)
  balance = split.owner_share - expenses - bonuses - guarantees - advanced + charges_taken
  OwnerSlip {
    share: split.owner_share,
    expenses,
    bonuses,
    guarantees,
    advanced,
    payout: max(balance, 0),
    top_up: max(-balance, 0),
    recovered: split.common.recovered + split.crew.recovered,
    charges_taken,
  }
}
