// Who was aboard, and when.

import ./auction { Day, Sale }
import ./money { Amount, Money }
import ./problem { MemberId, Problem }

// An unbroken run of days aboard, which includes both its first and its last.
pub data Stint { first: Day, last: Day }

pub data Member {
  id: MemberId,
  // A trip may have several skippers, as when one relieves another, or none.
  is_skipper: Bool,
  // Only the ratios matter, so a full share may be 100 and a half share 50.
  shares: Int,
  // The least that they're paid for each day aboard, taken over the whole trip. It may be 0.
  daily_minimum: Money,
  // These may come in any order, but mustn't overlap.
  stints: List<Stint>,
}

pub fn Member.was_aboard(self, day: Day) -> Bool {
  claim result == any stint in @stints { stint.first <= day and day <= stint.last }

  @stints.any(stint => stint.first <= day <= stint.last)
}

// Fails if a stint runs backward, or if two overlap, which would count a day twice.
pub fn Member.days_aboard(self) -> Size {
  claim if succeeds { result == @stints.sum(stint => stint.last - stint.first + 1) }

  var days = 0, next_day = Int(Day.min_value())
  for stint in @stints.sorted_by(stint => stint.first) {
    if not next_day <= stint.first <= stint.last { fail Problem.bad_stints(@id) }
    next_day = Int(stint.last) + 1
    days += next_day - stint.first
  }

  days
}

// The least that they're paid for the trip.
pub fn Member.minimum(self) -> Amount {
  claim if succeeds {
    result.units == @daily_minimum.units * @stints.sum(stint => stint.last - stint.first + 1)
  }

  if @daily_minimum < 0 { fail Problem.negative_minimum(@id) }

  cents = @daily_minimum.units.checked_mul(@days_aboard()) else fail Problem.too_large
  Amount.of(Money.units(cents)) else fail Problem.too_large
}

// Fails unless the crew list makes sense, and has someone to share each lot.
pub fn check_crew(crew: [Member], sales: [Sale]) {
  claim if succeeds {
    every member in crew { member.shares >= 0 }
  }

  claim if succeeds {
    every sale in sales { has_sharer(crew, sale.caught_on) }
  }

  var ids = Set<MemberId>()
  for member in crew {
    if ids.has(member.id) { fail Problem.duplicate_member(member.id) }
    ids.add(member.id)
    if member.shares < 0 { fail Problem.negative_shares(member.id) }
    _ = member.days_aboard()
  }

  // This is most likely a wrong date, and to carry on would give the crew's part to someone else.
  if sales.first_where(sale => not has_sharer(crew, sale.caught_on)) is some(sale) {
    fail Problem.nobody_aboard(sale.lot)
  }
}

pub fn has_sharer(crew: [Member], day: Day) -> Bool {
  crew.any(member => member.shares > 0 and member.was_aboard(day))
}
