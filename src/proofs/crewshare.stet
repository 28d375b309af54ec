// A lemma about `settle`, for the rules in proved.stet.

part of crewshare

// Shares and bonuses are cut from the legs, which are the same whatever anyone owes.
pub proof fn earnings_ignore_charges(
  trip: Trip,
  other_crew: List<Member>,
  agreement: Agreement,
  brought: Loss,
) {
  require differ_only_in_charges(trip.crew, other_crew)

  claim if settle(trip, agreement, brought) returns one {
    if settle(Trip { ..trip, crew: other_crew }, agreement, brought) returns other {
      one.days == other.days and have_same_earnings(one.crew, other.crew)
    }
  }

  if settle(trip, agreement, brought) returns one {
    if settle(Trip { ..trip, crew: other_crew }, agreement, brought) returns other {
      prove one.split == other.split
      prove one.days == other.days
      if agreement.skipper_bonus.earned_on(one.split.common.left) returns bonus {
        cuts_ignore_charges(
          one.crew, other.crew, trip.crew, other_crew, one.days, one.split.crew.left, bonus,
        )
      }
    }
  }
}
