// Turns a boat's auction sales into owner and crew shares.

import ./src/auction { Correction, Lot, Sale, price_lots, total_value }
import ./src/crew { Member, check_crew }
import ./src/expenses { CostRule, Expense, total_costs }
import ./src/legs { catch_aboard, legs_of, share_out }
import ./src/money { Amount, Money, Percent, Portion }
import ./src/problem { MemberId, Problem }
import ./src/split { Split, split_sales }

// The office's records of one trip.
pub data Trip {
  lots: List<Lot>,
  corrections: List<Correction>,
  expenses: List<Expense>,
  crew: List<Member>,
}

// A boat's sharing agreement.
pub data Agreement {
  // The owner's part of what's left after the common costs. The crew gets the rest.
  owner_percent: Percent,
  // Who pays for each category of expense.
  cost_rules: List<CostRule>,
}

pub data CrewSlip {
  member: MemberId,
  // What the lots that were caught while they were aboard sold for.
  catch_aboard: Money,
  // Their part of what the crew's account left.
  share: Money,
  // What to pay them.
  payout: Money,
}

// The owner's share, less all that's charged to it, is a payout or else a top-up.
pub data OwnerSlip {
  share: Money,
  expenses: Money,
  // The common and crew expenses that the sales didn't cover.
  advanced: Money,
  // What to pay the owner.
  payout: Money,
  // What the owner has to pay in.
  top_up: Money,
}

pub data Settlement {
  // Each lot after its corrections, in the order given.
  lots: List<Sale>,
  sales: Money,
  // The expenses of all three sides.
  expenses: Money,
  // How the sales were divided between the owner and the crew.
  split: Split,
  owner: OwnerSlip,
  // A slip for each crew member, in the order given.
  crew: List<CrewSlip>,
}

// Works out everyone's slip for one trip.
export fn settle(trip: Trip, agreement: Agreement) -> Settlement fails Problem {
  owner_portion = portion(agreement.owner_percent)
  lots = price_lots(trip.lots, trip.corrections)
  sales = total_value(lots)
  costs = total_costs(trip.expenses, agreement.cost_rules)
  check_crew(trip.crew, lots)

  split = split_sales(sales, costs.common, costs.crew, owner_portion)
  crew = crew_slips(trip.crew, lots, split.crew.left)
  owner = owner_slip(split, costs.owner)
  Settlement { lots, sales, expenses: costs.common + costs.crew + costs.owner, split, owner, crew }
}

// Says what's wrong, in English.
export fn explain(problem: Problem) -> Text { "{problem}" }

fn portion(percent: Percent) -> Portion { Portion.of(percent) else fail Problem.bad_percent }

fn crew_slips(crew: [Member], sales: [Sale], pool: Amount) -> List<CrewSlip> {
  legs = legs_of(sales, crew)
  shares = share_out(pool, legs, crew.map(member => member.shares))

  var slips = List<CrewSlip>()
  for i, member in crew {
    share = shares[i]
    slips.push(CrewSlip {
      member: member.id,
      catch_aboard: catch_aboard(legs, i),
      share,
      payout: share,
    })
  }

  slips
}

fn owner_slip(split: Split, expenses: Amount) -> OwnerSlip {
  advanced = split.common.shortfall + split.crew.shortfall
  balance = split.owner_share - expenses - advanced
  OwnerSlip {
    share: split.owner_share,
    expenses,
    advanced,
    payout: max(balance, 0),
    top_up: max(-balance, 0),
  }
}
