// Rules that compare two settlements.

import ./crewshare { Agreement, Trip, earnings_ignore_charges, settle }
import ./src/crew { Member, differ_only_in_charges }
import ./src/expenses {
  CostRule, Expense, Side, are_expenses_valid, assigned_to, has_one_side_each, total_costs,
}
import ./src/logbook { LogEntry }
import ./src/money { max_amount }
import ./src/split { Loss }

// Add, remove or change any expenses that are the owner's, and every crew slip stays the same. So
// does the carried loss, which is all that a later trip sees of this one.
pub proof fn owner_expenses_never_touch_the_crew(
  trip: Trip,
  other_expenses: List<Expense>,
  agreement: Agreement,
  brought: Loss,
) {
  require not_the_owners(trip.expenses, agreement) == not_the_owners(other_expenses, agreement)

  claim if settle(trip, agreement, brought) returns one {
    if settle(Trip { ..trip, expenses: other_expenses }, agreement, brought) returns other {
      one.crew == other.crew and one.carried == other.carried
    }
  }

  // Both trips have the same common and crew expenses, so they have the same split.
  leaving_out_the_owners(trip.expenses, agreement, :common)
  leaving_out_the_owners(trip.expenses, agreement, :crew)
  leaving_out_the_owners(other_expenses, agreement, :common)
  leaving_out_the_owners(other_expenses, agreement, :crew)
  if settle(trip, agreement, brought) returns one {
    if settle(Trip { ..trip, expenses: other_expenses }, agreement, brought) returns other {
      prove one.split == other.split
    }
  }
}

// Nor can the owner's expenses get a trip refused, which would stop the crew's pay altogether. They
// only have to be figures that can be counted.
pub proof fn owner_expenses_never_get_a_trip_refused(
  trip: Trip,
  other_expenses: List<Expense>,
  agreement: Agreement,
  brought: Loss,
) {
  require not_the_owners(trip.expenses, agreement) == not_the_owners(other_expenses, agreement)
  require every expense in other_expenses { expense.amount >= 0 }
  require assigned_to(:owner, other_expenses, agreement.cost_rules) <= max_amount.units

  claim if settle(trip, agreement, brought) succeeds {
    settle(Trip { ..trip, expenses: other_expenses }, agreement, brought) succeeds
  }

  leaving_out_the_owners(trip.expenses, agreement, :common)
  leaving_out_the_owners(trip.expenses, agreement, :crew)
  leaving_out_the_owners(other_expenses, agreement, :common)
  leaving_out_the_owners(other_expenses, agreement, :crew)
  if settle(trip, agreement, brought) succeeds {
    prove are_expenses_valid(other_expenses, agreement.cost_rules)

    // Only the owner's total differs, and no later step is refused because of that.
    prove total_costs(trip.expenses, agreement.cost_rules) returns one
      and total_costs(other_expenses, agreement.cost_rules) returns other
      and one.common == other.common
      and one.crew == other.crew
  }
}

// The logbook only moves money between days. It can't change what there is to share.
pub proof fn logbook_never_changes_the_totals(
  trip: Trip,
  other_logbook: List<LogEntry>,
  agreement: Agreement,
  brought: Loss,
) {
  claim if settle(trip, agreement, brought) returns one {
    if settle(Trip { ..trip, logbook: other_logbook }, agreement, brought) returns other {
      one.sales == other.sales
        and one.owner.share == other.owner.share
        and one.crew.sum(slip => slip.share) == other.crew.sum(slip => slip.share)
        and one.carried == other.carried
    }
  }
}

// A wrong logbook can't move anyone's pay unseen. If it lists the same days with the same values as
// the right one, every slip is the same too, so the days are all that an office has to check.
pub proof fn wrong_logbook_shows_in_the_days(
  trip: Trip,
  other_logbook: List<LogEntry>,
  agreement: Agreement,
  brought: Loss,
) {
  claim if settle(trip, agreement, brought) returns one {
    if settle(Trip { ..trip, logbook: other_logbook }, agreement, brought) returns other {
      one.days != other.days or (one.crew == other.crew and one.owner == other.owner)
    }
  }
}

// Change anyone's personal charges, and each shipmate's slip stays the same. So do the sales, the
// expenses, both accounts, the carried loss, and every share, bonus and guarantee.
pub proof fn charges_never_touch_a_shipmate(
  trip: Trip,
  other_crew: List<Member>,
  agreement: Agreement,
  brought: Loss,
) {
  require differ_only_in_charges(trip.crew, other_crew)

  claim if settle(trip, agreement, brought) returns one {
    if settle(Trip { ..trip, crew: other_crew }, agreement, brought) returns other {
      every i, member in trip.crew {
        if member.personal_charges == other_crew[i].personal_charges {
          one.crew[i] == other.crew[i]
        }
      }
    }
  }

  claim if settle(trip, agreement, brought) returns one {
    if settle(Trip { ..trip, crew: other_crew }, agreement, brought) returns other {
      one.sales == other.sales
        and one.expenses == other.expenses
        and one.split == other.split
        and one.carried == other.carried
        and every i, slip in one.crew {
          slip.share == other.crew[i].share
            and slip.bonus == other.crew[i].bonus
            and slip.guarantee == other.crew[i].guarantee
        }
    }
  }

  earnings_ignore_charges(trip, other_crew, agreement, brought)
}

proof fn leaving_out_the_owners(expenses: [Expense], agreement: Agreement, side: Side) {
  claim if side != :owner and has_one_side_each(agreement.cost_rules) {
    assigned_to(side, not_the_owners(expenses, agreement), agreement.cost_rules)
      == assigned_to(side, expenses, agreement.cost_rules)
  }
}

spec fn not_the_owners(expenses: [Expense], agreement: Agreement) -> [Expense] {
  expenses.filter(expense => {
    not agreement.cost_rules.has(CostRule(expense.category, :owner))
  })
}
