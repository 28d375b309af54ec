// Who was aboard, and when.

import ./auction { Day }
import ./days { CatchDayWithLot }
import ./money { Amount, Money, add_to, max_amount }
import ./problem { MemberId, Problem }

// An unbroken stay aboard, which includes both its first and its last day. Each is a day number, in
// any numbering that goes up by one each day. A date like 20270131 won't do, since a stint into
// February would count 69 days too many.
pub data Stint { first: Day, last: Day }

pub data Member {
  id: MemberId,
  // A trip may have several skippers, as when one relieves another, or none.
  is_skipper: Bool,
  // Only the ratios matter, so a full share may be 100 and a half share 50.
  shares: Int,
  // The least that they're paid for each day aboard, taken over the whole trip. It may be 0. In C,
  // it's in cents.
  daily_minimum: Money,
  // These may come in any order, but mustn't overlap.
  stints: List<Stint>,
  // What they owe the owner for goods from the boat's stores. It may be 0. If the trip is being
  // settled again, give its last `charges_taken` instead. In C, it's in cents.
  personal_charges: Money = 0,
}

pub fn Member.was_aboard(self, day: Day) -> Bool {
  claim result == any stint in @stints { stint.first <= day and day <= stint.last }

  @stints.any(stint => stint.first <= day <= stint.last)
}

// Whether no stint runs backward, and no day is in two of them.
spec fn are_stints_valid(stints: [Stint]) -> Bool {
  (every stint in stints { stint.first <= stint.last })
    and every day: Day { times_aboard(stints, day) <= 1 }
}

spec fn times_aboard(stints: [Stint], day: Day) -> Int {
  stints.count(stint => stint.first <= day <= stint.last)
}

// Fails if a stint runs backward, or if two overlap, which would count a day twice.
pub fn Member.days_aboard(self) -> Size {
  claim succeeds == are_stints_valid(@stints)
  claim if fails problem { is_true_of_member(problem, self) }
  claim if succeeds { result == @stints.sum(stint => stint.last - stint.first + 1) }

  var days = 0, next_day = Int(Day.min_value())
  in_order = @stints.sorted_by(stint => stint.first)
  for at, stint in in_order {
    invariant every day: Day {
      times_aboard(in_order[..at], day) <= if day < next_day { 1 } else { 0 }
    }

    // A stint that begins too early begins on a day of the one before it.
    prove if stint.first < next_day and stint.first <= stint.last {
      times_aboard(@stints, stint.first) >= 2
    } by {
      prove times_aboard(in_order[..at], stint.first) >= 1
    }

    if not next_day <= stint.first <= stint.last { fail Problem.bad_stints(@id) }
    next_day = Int(stint.last) + 1
    days += next_day - stint.first
  }

  days
}

// The cents that someone is guaranteed for the trip.
pub spec fn minimum_of(member: Member) -> Int {
  member.daily_minimum.units * member.stints.sum(stint => stint.last - stint.first + 1)
}

pub spec fn is_minimum_valid(member: Member) -> Bool {
  member.daily_minimum >= 0
    and are_stints_valid(member.stints)
    and minimum_of(member) <= max_amount.units
}

// The least that they're paid for the trip.
pub fn Member.minimum(self) -> Amount {
  claim succeeds == is_minimum_valid(self)
  claim if fails problem { is_true_of_member(problem, self) or problem is :too_large }
  claim if succeeds {
    result.units == @daily_minimum.units * @stints.sum(stint => stint.last - stint.first + 1)
  }

  if @daily_minimum < 0 { fail Problem.negative_minimum(@id) }

  cents = @daily_minimum.units.checked_mul(@days_aboard()) else fail Problem.too_large
  Amount.of(Money.units(cents)) else fail Problem.too_large
}

// Whether each crew member is listed once, with shares and days aboard that make sense.
pub spec fn is_crew_valid(crew: [Member]) -> Bool {
  every i, member in crew {
    member.shares >= 0
      and are_stints_valid(member.stints)
      and every j in 0..i { crew[j].id != member.id }
  }
}

// Whether a problem names a crew member who really has that mistake.
pub spec fn is_true_of_crew(problem: Problem, crew: [Member]) -> Bool {
  match problem {
    :duplicate_member(id) => crew.count(member => member.id == id) >= 2
    else => any member in crew { is_true_of_member(problem, member) }
  }
}

spec fn is_true_of_member(problem: Problem, member: Member) -> Bool {
  match problem {
    :negative_shares(id) => member.id == id and member.shares < 0
    :negative_minimum(id) => member.id == id and member.daily_minimum < 0
    :negative_charges(id) => member.id == id and member.personal_charges < 0
    :bad_stints(id) => member.id == id and not are_stints_valid(member.stints)
    else => false
  }
}

// Fails unless the crew list makes sense, and has someone to share each day's catch.
pub fn check_crew(crew: [Member], catches: [CatchDayWithLot]) {
  claim succeeds
    == (is_crew_valid(crew) and every caught in catches { has_sharer(crew, caught.day) })
  claim if fails problem {
    match problem {
      :nobody_aboard(id) =>
        catches.any(caught => caught.first_lot == id and not has_sharer(crew, caught.day))
      else => is_true_of_crew(problem, crew)
    }
  }

  claim if succeeds {
    every member in crew { member.shares >= 0 }
  }

  claim if succeeds {
    every caught in catches { has_sharer(crew, caught.day) }
  }

  var ids = Set<MemberId>()
  for at, member in crew {
    invariant every id: MemberId {
      ids.has(id) == any i in 0..at { crew[i].id == id }
    }

    if ids.has(member.id) { fail Problem.duplicate_member(member.id) }
    ids.add(member.id)
    if member.shares < 0 { fail Problem.negative_shares(member.id) }
    _ = member.days_aboard()
  }

  for caught in catches {
    // This is most likely a wrong date, and to carry on would give the crew's part to someone else.
    if not has_sharer(crew, caught.day) { fail Problem.nobody_aboard(caught.first_lot) }
  }
}

pub spec fn are_charges_valid(crew: [Member]) -> Bool {
  (every member in crew { member.personal_charges >= 0 })
    and crew.sum(member => member.personal_charges) <= max_amount
}

pub spec fn differ_only_in_charges(crew: [Member], other: [Member]) -> Bool {
  crew.size == other.size and every i, member in crew {
    other[i] == Member { ..member, personal_charges: other[i].personal_charges }
  }
}

// Fails if anyone's personal charges are negative, or if they come to more than can be counted.
pub fn check_charges(crew: [Member]) {
  claim succeeds == are_charges_valid(crew)
  claim if fails problem { is_true_of_crew(problem, crew) or problem is :too_large }

  var total: Amount = 0
  for member in crew {
    if member.personal_charges < 0 { fail Problem.negative_charges(member.id) }
    total = add_to(total, member.personal_charges)
  }
}

pub fn has_sharer(crew: [Member], day: Day) -> Bool {
  crew.any(member => member.shares > 0 and member.was_aboard(day))
}
