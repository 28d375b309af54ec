// The terms in which `settle` promises which trips it refuses, and why. They say what a mistake is,
// apart from the code that finds one, and none of them is ever run.

import ../crewshare { Agreement, Trip }
import ./auction { Day, Lot, are_lots_valid, is_true_of_lots, worth_of }
import ./crew { is_minimum_valid }
import ./crew_checks { are_charges_valid, is_crew_valid, is_true_of_crew }
import ./days { draws_on, has_days, is_true_of_mix }
import ./expenses { are_expenses_valid, assigned_to, is_true_of_costs }
import ./logbook { is_logbook_valid, is_true_of_logbook }
import ./money { max_amount }
import ./problem { Problem }
import ./split { Loss }

// Whether the office's figures are free of every mistake that NOTES.md lists.
pub spec fn are_figures_valid(trip: Trip, agreement: Agreement, brought: Loss) -> Bool {
  are_lots_valid(trip.lots, trip.corrections)
    and worth_of(trip.lots, trip.corrections) <= max_amount.units
    and are_expenses_valid(trip.expenses, agreement.cost_rules)
    and can_be_shared(trip)
    and (every member in trip.crew { is_minimum_valid(member) })
    and are_charges_valid(trip.crew)
    and are_percents_valid(agreement)
    and agreement.skipper_bonus.threshold >= 0
    and is_loss_valid(brought)
    and has_room_for_shortfalls(trip, agreement, brought)
}

// Whether the crew and the logbook make sense, and each lot has its days and someone to share them.
spec fn can_be_shared(trip: Trip) -> Bool {
  is_crew_valid(trip.crew)
    and is_logbook_valid(trip.logbook)
    and every lot in trip.lots { has_days(lot.mixed, trip.logbook) and is_manned(lot, trip) }
}

// Whether someone with a share was aboard on each day that a lot draws on.
spec fn is_manned(lot: Lot, trip: Trip) -> Bool {
  every day: Day {
    if draws_on(day, lot.caught_on, lot.mixed, trip.logbook) {
      any member in trip.crew { member.shares > 0 and member.was_aboard(day) }
    }
  }
}

spec fn are_percents_valid(agreement: Agreement) -> Bool {
  0 <= agreement.owner_percent <= 100
    and 0 <= agreement.recovery_percent <= 100
    and 0 <= agreement.skipper_bonus.percent <= 100
}

pub spec fn is_loss_valid(loss: Loss) -> Bool {
  0 <= loss.common <= max_amount and 0 <= loss.crew <= max_amount
}

// Whether each loss stays within the limit when the expenses that its account can't cover are
// added.
spec fn has_room_for_shortfalls(trip: Trip, agreement: Agreement, brought: Loss) -> Bool {
  (expenses, rules) = (trip.expenses, agreement.cost_rules)
  balance = worth_of(trip.lots, trip.corrections) - assigned_to(:common, expenses, rules)
  surplus = max(balance, 0)
  net = surplus - min(brought.common.units, surplus * agreement.recovery_percent.units / 10_000)
  crew_income = net - net * agreement.owner_percent.units / 10_000
  brought.common.units - balance <= max_amount.units
    and brought.crew.units + assigned_to(:crew, expenses, rules) - crew_income <= max_amount.units
}

// Whether the figures really have the mistake that a problem describes, in the entry that it names.
pub spec fn is_true_of(problem: Problem, trip: Trip, agreement: Agreement, brought: Loss) -> Bool {
  match problem {
    :bad_percent => not are_percents_valid(agreement)
    :negative_threshold => agreement.skipper_bonus.threshold < 0
    :negative_loss => brought.common < 0 or brought.crew < 0
    else => is_true_of_lots(problem, trip.lots, trip.corrections)
      or is_true_of_costs(problem, trip.expenses, agreement.cost_rules)
      or is_true_of_crew(problem, trip.crew)
      or is_true_of_logbook(problem, trip.logbook)
      or is_true_of_catch(problem, trip)
  }
}

spec fn is_true_of_catch(problem: Problem, trip: Trip) -> Bool {
  match problem {
    :nobody_aboard(id) => any lot in trip.lots { lot.id == id and not is_manned(lot, trip) }
    :backward_span(_) | :nothing_logged(_) => any lot in trip.lots {
      is_true_of_mix(problem, lot.id, lot.mixed, trip.logbook)
    }
    else => false
  }
}
