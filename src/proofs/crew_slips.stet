// A lemma about `crew_slips`, for the rule that one member's charges never change a shipmate's
// slip.

part of crew_slips

// Whether, to the odd cent, the shares and bonuses depend on the crew only through the legs and the
// weights.
spec fn are_cut_from_legs(
  slips: List<CrewSlip>,
  crew: List<Member>,
  days: List<CatchDay>,
  pool: Amount,
  bonus: Amount,
) -> Bool {
  legs = legs_of(days, crew)
  slips.map(slip => slip.share) == share_out(pool, legs, crew.map(member => member.shares))
    and slips.map(slip => slip.bonus)
      == share_out(bonus, legs, crew.map(member => if member.is_skipper { 1 } else { 0 }))
}

pub proof fn cuts_ignore_charges(
  slips: List<CrewSlip>,
  other_slips: List<CrewSlip>,
  crew: List<Member>,
  other_crew: List<Member>,
  days: List<CatchDay>,
  pool: Amount,
  bonus: Amount,
) {
  require differ_only_in_charges(crew, other_crew)
  require max(pool, bonus) <= days.sum(caught => caught.value) <= max_amount
  require every member in crew { member.shares >= 0 }
  require are_cut_from_legs(slips, crew, days, pool, bonus)
  require are_cut_from_legs(other_slips, other_crew, days, pool, bonus)
  claim have_same_earnings(slips, other_slips)

  legs_ignore_charges(days, crew, other_crew)
}

pub spec fn have_same_earnings(slips: [CrewSlip], other: [CrewSlip]) -> Bool {
  slips.map(slip => slip.share) == other.map(slip => slip.share)
    and slips.map(slip => slip.bonus) == other.map(slip => slip.bonus)
}
