// Who was aboard, and when.

part proofs/crew

import ./auction { Day }
import ./money { Amount, Money, max_amount }
import ./problem { MemberId }

// An unbroken stay aboard, which includes both its first and its last day. Each is a day number, in
// any numbering that goes up by one each day. A date like 20270131 won't do, since a stint into
// February would count 69 days too many.
pub data Stint { first: Day, last: Day }

pub data Member {
  id: MemberId,
  // A trip may have several skippers, as when one relieves another, or none.
  is_skipper: Bool,
  // Only the ratios matter, so a full share may be 100 and a half share 50.
  shares: Int,
  // The least that they're paid for each day aboard, taken over the whole trip. It may be 0. In C,
  // it's in cents.
  daily_minimum: Money,
  // These may come in any order, but mustn't overlap.
  stints: List<Stint>,
  // What they owe the owner for goods from the boat's stores. It may be 0. If the trip is being
  // settled again, give its last `charges_taken` instead. In C, it's in cents.
  personal_charges: Money = 0,
}

pub fn Member.was_aboard(self, day: Day) -> Bool {
  claim result == any stint in @stints { stint.first <= day and day <= stint.last }

  @stints.any(stint => stint.first <= day <= stint.last)
}

pub fn has_sharer(crew: [Member], day: Day) -> Bool {
  crew.any(member => member.shares > 0 and member.was_aboard(day))
}

pub fn Member.days_aboard(self) -> Size {
  proved require are_stints_valid(@stints)
  claim result == @stints.sum(stint => stint.last - stint.first + 1)

  proof days_aboard_fit(@stints)
  @stints.sum(stint => Int(stint.last) - stint.first + 1)
}

// The least that they're paid for the trip.
pub fn Member.minimum(self) -> Amount {
  proved require is_minimum_valid(self)
  claim result.units == @daily_minimum.units * @stints.sum(stint => stint.last - stint.first + 1)

  Money.units(@daily_minimum.units * @days_aboard())
}

// Whether no stint runs backward, and no day is in two of them.
pub spec fn are_stints_valid(stints: [Stint]) -> Bool {
  (every stint in stints { stint.first <= stint.last })
    and every day: Day { times_aboard(stints, day) <= 1 }
}

pub spec fn times_aboard(stints: [Stint], day: Day) -> Int {
  stints.count(stint => stint.first <= day <= stint.last)
}

// The cents that someone is guaranteed for the trip.
pub spec fn minimum_of(member: Member) -> Int {
  member.daily_minimum.units * member.stints.sum(stint => stint.last - stint.first + 1)
}

pub spec fn is_minimum_valid(member: Member) -> Bool {
  member.daily_minimum >= 0
    and are_stints_valid(member.stints)
    and minimum_of(member) <= max_amount.units
}

pub spec fn differ_only_in_charges(crew: [Member], other: [Member]) -> Bool {
  crew.size == other.size and every i, member in crew {
    other[i] == Member { ..member, personal_charges: other[i].personal_charges }
  }
}
