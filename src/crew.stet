// Who was aboard, and when.

import ./auction { Day, Sale }
import ./problem { MemberId, Problem }

// An unbroken run of days aboard, which includes both its first and its last.
pub data Stint { first: Day, last: Day }

pub data Member {
  id: MemberId,
  // Only the ratios matter, so a full share may be 100 and a half share 50.
  shares: Int,
  // These may come in any order, but mustn't overlap.
  stints: List<Stint>,
}

pub fn Member.was_aboard(self, day: Day) -> Bool {
  claim result == any stint in @stints { stint.first <= day and day <= stint.last }

  @stints.any(stint => stint.first <= day <= stint.last)
}

// Fails unless the crew list makes sense, and has someone to share each lot.
pub fn check_crew(crew: [Member], sales: [Sale]) {
  claim if succeeds {
    every member in crew { member.shares >= 0 }
  }

  claim if succeeds {
    every sale in sales { has_sharer(crew, sale.caught_on) }
  }

  var ids = Set<MemberId>()
  for member in crew {
    if ids.has(member.id) { fail Problem.duplicate_member(member.id) }
    ids.add(member.id)
    if member.shares < 0 { fail Problem.negative_shares(member.id) }
    if not are_apart(member.stints) { fail Problem.bad_stints(member.id) }
  }

  // This is most likely a wrong date, and to carry on would give the crew's part to someone else.
  if sales.first_where(sale => not has_sharer(crew, sale.caught_on)) is some(sale) {
    fail Problem.nobody_aboard(sale.lot)
  }
}

pub fn has_sharer(crew: [Member], day: Day) -> Bool {
  crew.any(member => member.shares > 0 and member.was_aboard(day))
}

// Whether each stint runs forward, and no day is in two of them.
fn are_apart(stints: [Stint]) -> Bool {
  in_order = stints.sorted_by(stint => stint.first)
  for i in 1..in_order.size {
    if in_order[i].first <= in_order[i - 1].last { return false }
  }

  stints.all(stint => stint.first <= stint.last)
}
