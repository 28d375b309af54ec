// A lemma about `settle`'s helpers, for the rules in proved.stet.

part of crewshare

// Shares and bonuses are cut from the legs, which are the same whatever anyone owes.
pub proof fn earnings_ignore_charges(
  trip: Trip,
  other_crew: List<Member>,
  agreement: Agreement,
  brought: Loss,
) {
  require differ_only_in_charges(trip.crew, other_crew)

  claim if settle(trip, agreement, brought) returns one {
    if settle(Trip { ..trip, crew: other_crew }, agreement, brought) returns other {
      one.days == other.days and have_same_earnings(one.crew, other.crew)
    }
  }

  if settle(trip, agreement, brought) returns one {
    if settle(Trip { ..trip, crew: other_crew }, agreement, brought) returns other {
      prove one.split == other.split
      prove one.days == other.days
      if agreement.skipper_bonus.earned_on(one.split.common.left) returns bonus {
        cuts_ignore_charges(
          one.crew, other.crew, trip.crew, other_crew, one.days, one.split.crew.left, bonus,
        )
      }
    }
  }
}

proof fn cuts_ignore_charges(
  slips: List<CrewSlip>,
  other_slips: List<CrewSlip>,
  crew: List<Member>,
  other_crew: List<Member>,
  days: List<CatchDay>,
  pool: Amount,
  bonus: Amount,
) {
  require differ_only_in_charges(crew, other_crew)
  require max(pool, bonus) <= days.sum(caught => caught.value) <= max_amount
  require every member in crew { member.shares >= 0 }
  require are_cut_from_legs(slips, crew, days, pool, bonus)
  require are_cut_from_legs(other_slips, other_crew, days, pool, bonus)
  claim have_same_earnings(slips, other_slips)

  legs_ignore_charges(days, crew, other_crew)
  prove crew.map(member => member.shares) == other_crew.map(member => member.shares)
  prove crew.map(member => if member.is_skipper { 1 } else { 0 })
    == other_crew.map(member => if member.is_skipper { 1 } else { 0 })
}

spec fn have_same_earnings(slips: [CrewSlip], other: [CrewSlip]) -> Bool {
  slips.map(slip => slip.share) == other.map(slip => slip.share)
    and slips.map(slip => slip.bonus) == other.map(slip => slip.bonus)
}
