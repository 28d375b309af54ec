// Works out each crew member's slip. The terms that its claims use come after it.

part proofs/crew_slips

import ../crewshare { Bonus, CrewSlip }
import ./crew { Member, differ_only_in_charges, has_sharer, is_minimum_valid, minimum_of }
import ./crew_checks { are_charges_valid }
import ./days { CatchDay }
import ./legs {
  catch_aboard, caught_with, is_fair_part, legs_ignore_charges, legs_of, share_out, spec_legs_of,
}
import ./money { Amount, Money, max_amount }

// Divides the crew's `pool` and the skipper's bonus, and applies each member's minimum and charges.
pub fn crew_slips(
  crew: [Member],
  days: [CatchDay],
  pool: Amount,
  skipper_bonus: Amount,
) -> List<CrewSlip> {
  proved require days.sum(caught => caught.value) <= max_amount
  proved require pool <= days.sum(caught => caught.value)
    and skipper_bonus <= days.sum(caught => caught.value)
  proved require every member in crew { member.shares >= 0 }
  proved require every caught in days { has_sharer(crew, caught.day) }
  proved require are_charges_valid(crew)
  proved require every member in crew { is_minimum_valid(member) }
  claim are_slips_for(result, crew, days)
  claim every slip in result { is_in_proportion(slip, pool, days) }
  claim are_shares_fair(result, pool, crew, days)
  claim nobody_is_passed_over(result, crew, days)
  claim result.sum(slip => slip.share) == pool
  claim are_bonuses_fair(result, skipper_bonus.units, crew, days)
  claim is_bonus_paid(result, skipper_bonus.units, crew, days)

  // These add up what `are_slips_for` says of each slip. They're here for the sake of the proofs
  // about the owner's slip and the balance, which need the totals.
  claim result.sum(slip => slip.guarantee).units <= crew.sum(member => minimum_of(member))
  claim result.sum(slip => slip.charges_taken) <= max_amount
  claim result.sum(slip => slip.payout) + result.sum(slip => slip.charges_taken)
    == pool + result.sum(slip => slip.bonus) + result.sum(slip => slip.guarantee)

  // This is only for the lemma in proofs/crew_slips.stet.
  claim are_cut_from_legs(result, crew, days, pool, skipper_bonus)

  legs = legs_of(days, crew)
  shares = share_out(pool, legs, crew.map(member => member.shares))
  bonuses =
    share_out(skipper_bonus, legs, crew.map(member => if member.is_skipper { 1 } else { 0 }))

  var slips = List<CrewSlip>()
  for i, member in crew {
    invariant slips.sum(slip => slip.guarantee).units
      <= crew[..i].sum(earlier => minimum_of(earlier))
    invariant slips.sum(slip => slip.charges_taken)
      <= crew[..i].sum(earlier => earlier.personal_charges)
    invariant are_slips_for(slips, crew[..i], days)
    invariant every slip in slips { is_in_proportion(slip, pool, days) }
    invariant every at, slip in slips { slip.share == shares[at] and slip.bonus == bonuses[at] }
    invariant slips.sum(slip => slip.share) == shares[..i].sum()
    invariant slips.sum(slip => slip.bonus) == bonuses[..i].sum()

    (share, bonus) = (shares[i], bonuses[i])
    above_minimum = share + bonus - member.minimum()
    guarantee = max(-above_minimum, 0)
    charges_taken = min(member.personal_charges, max(above_minimum, 0))
    slips.push(CrewSlip {
      member: member.id,
      days_aboard: member.days_aboard(),
      catch_aboard: catch_aboard(legs, i),
      share,
      bonus,
      guarantee,
      payout: share + bonus + guarantee - charges_taken,
      charges_taken,
    })
  }

  slips
}

// Whether each crew member has a slip that keeps to their days aboard, minimum and charges.
pub spec fn are_slips_for(slips: [CrewSlip], crew: [Member], days: [CatchDay]) -> Bool {
  slips.size == crew.size and every i, member in crew {
    slips[i].member == member.id
      and keeps_to_own_catch(slips[i], member, days)
      and counts_days_aboard(slips[i], member)
      and is_paid_what_is_due(slips[i], member)
      and takes_own_charges(slips[i], member)
  }
}

// Neither a share nor a bonus is ever more than what was caught while its earner was aboard.
spec fn keeps_to_own_catch(slip: CrewSlip, member: Member, days: [CatchDay]) -> Bool {
  slip.catch_aboard.units == caught_with(member, days)
    and 0 <= slip.share <= slip.catch_aboard
    and 0 <= slip.bonus <= slip.catch_aboard
    and (member.is_skipper or slip.bonus == 0)
}

spec fn counts_days_aboard(slip: CrewSlip, member: Member) -> Bool {
  slip.days_aboard == member.stints.sum(stint => stint.last - stint.first + 1)
}

// The payout is what they earned less their charges, or their minimum if that's more. The guarantee
// takes no account of the charges.
spec fn is_paid_what_is_due(slip: CrewSlip, member: Member) -> Bool {
  earned = slip.share.units + slip.bonus.units
  minimum = member.daily_minimum.units * slip.days_aboard
  slip.payout.units == max(earned - member.personal_charges.units, minimum)
    and earned + slip.guarantee.units == max(earned, minimum)
}

// The slip shows just what came off the pay, which is never more than they owe.
spec fn takes_own_charges(slip: CrewSlip, member: Member) -> Bool {
  slip.payout + slip.charges_taken == slip.share + slip.bonus + slip.guarantee
    and 0 <= slip.charges_taken <= member.personal_charges
}

// Someone who was aboard for a tenth of the catch gets at most a tenth of the crew's money, give or
// take a cent for each day of catch.
pub spec fn is_in_proportion(slip: CrewSlip, pool: Money, days: [CatchDay]) -> Bool {
  whole = days.sum(caught => caught.value.units)
  slip.share.units * whole <= pool.units * slip.catch_aboard.units + days.size * whole
}

// Whether each leg's part of the crew's money went to those aboard, in the ratio of their shares.
pub spec fn are_shares_fair(
  slips: [CrewSlip],
  pool: Money,
  crew: [Member],
  days: [CatchDay],
) -> Bool {
  shares = crew.map(member => member.shares)
  every i, slip in slips {
    is_fair_part(slip.share.units, pool.units, spec_legs_of(days, crew), shares, i)
  }
}

// Someone who was aboard for all of a shipmate's catch gets at least as much for each share as the
// shipmate does, give or take a cent on each slip for each leg.
pub spec fn nobody_is_passed_over(slips: [CrewSlip], crew: [Member], days: [CatchDay]) -> Bool {
  cents = spec_legs_of(days, crew).size
  slips.size == crew.size and every i, member in crew {
    every j, mate in crew {
      if every caught in days {
        member.was_aboard(caught.day) or not mate.was_aboard(caught.day)
      } {
        (slips[j].share.units - cents) * member.shares
          <= (slips[i].share.units + cents) * mate.shares
      }
    }
  }
}

pub spec fn bonus_earned(bonus: Bonus, net: Money) -> Int {
  max(net.units - bonus.threshold.units, 0) * bonus.percent.units / 10_000
}

// Whether each leg's part of the bonus went evenly to the skippers who were aboard.
pub spec fn are_bonuses_fair(
  slips: [CrewSlip],
  earned: Int,
  crew: [Member],
  days: [CatchDay],
) -> Bool {
  skippers = crew.map(member => if member.is_skipper { 1 } else { 0 })
  every i, slip in slips {
    is_fair_part(slip.bonus.units, earned, spec_legs_of(days, crew), skippers, i)
  }
}

// The owner never pays more than the bonus, and keeps none of it if each day had a skipper aboard.
pub spec fn is_bonus_paid(
  slips: [CrewSlip],
  earned: Int,
  crew: [Member],
  days: [CatchDay],
) -> Bool {
  paid = slips.sum(slip => slip.bonus).units
  was_skippered = every caught in days {
    any member in crew { member.is_skipper and member.was_aboard(caught.day) }
  }

  if was_skippered { paid == earned } else { paid <= earned }
}
