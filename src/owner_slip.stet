// Works out the owner's slip, from the split and the crew's slips.

import ../crewshare { CrewSlip, OwnerSlip }
import ./money { Amount, add_to, max_amount }
import ./split { Split }

// Fails if the guarantees come to more than can be counted.
pub fn owner_slip(split: Split, expenses: Amount, crew: [CrewSlip]) -> OwnerSlip {
  proved require 0 <= crew.sum(slip => slip.bonus) <= max_amount
  proved require crew.sum(slip => slip.charges_taken) <= max_amount
  proved require every slip in crew {
    slip.bonus >= 0 and slip.guarantee >= 0 and slip.charges_taken >= 0
  }

  claim succeeds == (crew.sum(slip => slip.guarantee) <= max_amount)
  claim if fails problem { problem is :too_large }
  claim if succeeds {
    owner_slip_adds_up(result, crew) and min(result.payout, result.top_up) == 0
  }

  claim if succeeds {
    result.share == split.owner_share
      and result.expenses == expenses
      and result.advanced == split.common.shortfall + split.crew.shortfall
      and result.recovered == split.common.recovered + split.crew.recovered
  }

  var guarantees: Amount = 0
  for slip in crew { guarantees = add_to(guarantees, slip.guarantee) }

  bonuses = crew.sum(slip => slip.bonus)
  advanced = split.common.shortfall + split.crew.shortfall
  charges_taken = crew.sum(slip => slip.charges_taken)
  balance = split.owner_share - expenses - bonuses - guarantees - advanced + charges_taken
  OwnerSlip {
    share: split.owner_share,
    expenses,
    bonuses,
    guarantees,
    advanced,
    payout: max(balance, 0),
    top_up: max(-balance, 0),
    recovered: split.common.recovered + split.crew.recovered,
    charges_taken,
  }
}

// Whether the owner pays and gets just what the crew's slips show, and the slip's lines come to its
// payout or top-up.
pub spec fn owner_slip_adds_up(owner: OwnerSlip, crew: [CrewSlip]) -> Bool {
  owner.bonuses == crew.sum(slip => slip.bonus)
    and owner.guarantees == crew.sum(slip => slip.guarantee)
    and owner.charges_taken == crew.sum(slip => slip.charges_taken)
    and owner.payout - owner.top_up
      == owner.share
        - owner.expenses
        - owner.bonuses
        - owner.guarantees
        - owner.advanced
        + owner.charges_taken
}
