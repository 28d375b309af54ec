// Finds the mistakes in a trip's crew. `settle` makes the four public checks in the order in which
// they're written here. The terms that their claims use come after them.

import ./auction { Day }
import ./crew { Member, are_stints_valid, has_sharer, is_minimum_valid, times_aboard }
import ./days { CatchDayWithLot }
import ./money { Amount, add_to, max_amount }
import ./problem { MemberId, Problem }

// Fails at the first member who's listed twice, or whose shares or stints make no sense.
pub fn check_crew_list(crew: [Member]) {
  claim succeeds == is_crew_valid(crew)
  claim if fails problem { is_true_of_crew(problem, crew) }

  var ids = Set<MemberId>()
  for at, member in crew {
    invariant every id: MemberId {
      ids.has(id) == any i in 0..at { crew[i].id == id }
    }

    if ids.has(member.id) { fail Problem.duplicate_member(member.id) }
    ids.add(member.id)
    if member.shares < 0 { fail Problem.negative_shares(member.id) }
    check_stints(member)
  }
}

// Fails if a stint runs backward, or if two overlap, which would count a day twice.
fn check_stints(member: Member) {
  claim succeeds == are_stints_valid(member.stints)
  claim if fails problem { is_true_of_member(problem, member) }

  var next_day = Int(Day.min_value())
  in_order = member.stints.sorted_by(stint => stint.first)
  for at, stint in in_order {
    invariant every day: Day {
      times_aboard(in_order[..at], day) <= if day < next_day { 1 } else { 0 }
    }

    // A stint that begins too early begins on a day of the one before it.
    prove if stint.first < next_day and stint.first <= stint.last {
      times_aboard(member.stints, stint.first) >= 2
    } by {
      prove times_aboard(in_order[..at], stint.first) >= 1
    }

    if not next_day <= stint.first <= stint.last { fail Problem.bad_stints(member.id) }
    next_day = Int(stint.last) + 1
  }
}

// Fails unless someone with a share was aboard on each day of catch. A day with nobody most likely
// has a wrong date, and to carry on would give the crew's part of it to someone else.
pub fn check_someone_aboard(crew: [Member], catches: [CatchDayWithLot]) {
  claim succeeds == every caught in catches { has_sharer(crew, caught.day) }
  claim if fails problem {
    problem is :nobody_aboard(id)
      and catches.any(caught => caught.first_lot == id and not has_sharer(crew, caught.day))
  }

  for caught in catches {
    if not has_sharer(crew, caught.day) { fail Problem.nobody_aboard(caught.first_lot) }
  }
}

// Fails if anyone's personal charges are negative, or if they come to more than can be counted.
pub fn check_charges(crew: [Member]) {
  claim succeeds == are_charges_valid(crew)
  claim if fails problem { is_true_of_crew(problem, crew) or problem is :too_large }

  var total: Amount = 0
  for member in crew {
    if member.personal_charges < 0 { fail Problem.negative_charges(member.id) }
    total = add_to(total, member.personal_charges)
  }
}

// Fails if anyone's minimum is negative, or comes to more than can be counted.
pub fn check_minimums(crew: [Member]) {
  proved require is_crew_valid(crew)
  claim succeeds == every member in crew { is_minimum_valid(member) }
  claim if fails problem { is_true_of_crew(problem, crew) or problem is :too_large }

  for member in crew {
    if member.daily_minimum < 0 { fail Problem.negative_minimum(member.id) }

    cents = i128(member.daily_minimum.units) * member.days_aboard()
    if cents > max_amount.units { fail Problem.too_large }
  }
}

// Whether each crew member is listed once, with shares and days aboard that make sense.
pub spec fn is_crew_valid(crew: [Member]) -> Bool {
  every i, member in crew {
    member.shares >= 0
      and are_stints_valid(member.stints)
      and every j in 0..i { crew[j].id != member.id }
  }
}

pub spec fn are_charges_valid(crew: [Member]) -> Bool {
  (every member in crew { member.personal_charges >= 0 })
    and crew.sum(member => member.personal_charges) <= max_amount
}

// Whether a problem names a crew member who really has that mistake.
pub spec fn is_true_of_crew(problem: Problem, crew: [Member]) -> Bool {
  match problem {
    :duplicate_member(id) => crew.count(member => member.id == id) >= 2
    else => any member in crew { is_true_of_member(problem, member) }
  }
}

spec fn is_true_of_member(problem: Problem, member: Member) -> Bool {
  match problem {
    :negative_shares(id) => member.id == id and member.shares < 0
    :negative_minimum(id) => member.id == id and member.daily_minimum < 0
    :negative_charges(id) => member.id == id and member.personal_charges < 0
    :bad_stints(id) => member.id == id and not are_stints_valid(member.stints)
    else => false
  }
}
