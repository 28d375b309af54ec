// Shares money out among those who were aboard when the catch was made.
//
// A leg is one or more days of catch in a row that had the same people aboard. Sharing by leg, and
// not by lot, keeps rounding to a cent or two for each leg, however many lots it has.

part proofs/legs

import ./auction { Day }
import ./crew { Member, differ_only_in_charges }
import ./days { CatchDay }
import ./money { Amount, Money, is_fair_split, max_amount, part_down, part_up, split }

// `aboard` has an item for each crew member, and `value` is what the leg's catch sold for.
pub data Leg { aboard: List<Bool>, value: Amount }

// What the catch of someone's days aboard sold for.
pub spec fn caught_with(member: Member, days: [CatchDay]) -> Int {
  days.sum(caught => if member.was_aboard(caught.day) { caught.value.units } else { 0 })
}

spec fn caught_on_legs(legs: [Leg], member: Int) -> Int {
  legs.sum(leg => if leg.aboard.get(member) == true { leg.value.units } else { 0 })
}

spec fn value_of(legs: [Leg]) -> Int { legs.sum(leg => leg.value.units) }

// Whether someone who has some weight was aboard for a leg.
spec fn has_taker(leg: Leg, weights: [Int]) -> Bool {
  any i in 0..weights.size { leg.aboard.get(i) == true and weights[i] > 0 }
}

// A Leg as the claims work it out, apart from the code that they check. Its value has no limit.
pub spec data SpecLeg { aboard: List<Bool>, value: Int }

pub spec fn spec_legs_of(days: [CatchDay], crew: [Member]) -> [SpecLeg] {
  caught = days.last() else return []
  earlier = spec_legs_of(days[..days.size - 1], crew)
  aboard = crew.map(member => member.was_aboard(caught.day))
  if earlier.last() is some(leg) and leg.aboard == aboard {
    earlier[..earlier.size - 1] + [SpecLeg { aboard, value: leg.value + caught.value.units }]
  } else {
    earlier + [SpecLeg { aboard, value: caught.value.units }]
  }
}

pub spec fn as_spec_legs(legs: [Leg]) -> [SpecLeg] {
  legs.map(leg => SpecLeg { aboard: leg.aboard, value: leg.value.units })
}

// Whether `paid` is one crew member's part of an amount. The amount is divided among the legs by
// their value, and each leg's part among those aboard by their weights. Each of those divisions may
// be rounded either way, so this leaves open only who gets the odd cents.
pub spec fn is_fair_part(
  paid: Int,
  amount: Int,
  legs: [SpecLeg],
  weights: [Int],
  member: Int,
) -> Bool {
  whole = legs.sum(leg => leg.value)
  legs.sum(leg => least_cut(amount, whole, leg, weights, member))
    <= paid
    <= legs.sum(leg => most_cut(amount, whole, leg, weights, member))
}

spec fn least_cut(amount: Int, whole: Int, leg: SpecLeg, weights: [Int], member: Int) -> Int {
  aboard = weights_aboard(leg.aboard, weights)
  part_down(part_down(amount, leg.value, whole), aboard.get(member) else 0, aboard.sum())
}

spec fn most_cut(amount: Int, whole: Int, leg: SpecLeg, weights: [Int], member: Int) -> Int {
  aboard = weights_aboard(leg.aboard, weights)
  part_up(part_up(amount, leg.value, whole), aboard.get(member) else 0, aboard.sum())
}

spec fn weights_aboard(aboard: [Bool], weights: [Int]) -> [Int] {
  range_list(0, weights.size)
    .map(i => if aboard.get(i) == true { weights.get(i) else 0 } else { 0 })
}

// Takes the days of catch in order, and returns the legs in the same order.
pub fn legs_of(days: [CatchDay], crew: [Member]) -> List<Leg> {
  proved require days.sum(caught => caught.value) <= max_amount
  claim as_spec_legs(result) == spec_legs_of(days, crew)
  claim result.size <= days.size
  claim value_of(result) == days.sum(caught => caught.value.units)
  claim every leg in result { leg.aboard.size == crew.size }
  claim every i, member in crew { caught_on_legs(result, i) == caught_with(member, days) }
  claim every leg in result {
    any caught in days { leg.aboard == aboard_on(caught.day, crew) }
  }

  var legs = List<Leg>()
  for at, caught in days {
    invariant as_spec_legs(legs) == spec_legs_of(days[..at], crew)
    invariant value_of(legs) == days[..at].sum(earlier => earlier.value.units)
    invariant every i, member in crew { caught_on_legs(legs, i) == caught_with(member, days[..at]) }

    aboard = aboard_on(caught.day, crew)
    if legs.last() is some(last) and last.aboard == aboard {
      legs[legs.size - 1].value += caught.value
    } else {
      legs.push(Leg { aboard, value: caught.value })
    }
  }

  legs
}

fn aboard_on(day: Day, crew: [Member]) -> List<Bool> { crew.map(member => member.was_aboard(day)) }

// What the catch of the legs that one crew member was on sold for.
pub fn catch_aboard(legs: [Leg], member: Size) -> Amount {
  proved require value_of(legs) <= max_amount.units
  proved require every leg in legs { member < leg.aboard.size }
  claim result.units == caught_on_legs(legs, member)

  legs.sum(leg => if leg.aboard[member] { leg.value } else { 0 })
}

// Whether anyone who was on all of another's legs got at least as much for their weight, give or
// take a cent each for each leg.
spec fn keeps_ratios(totals: [Money], legs: [Leg], weights: [Int]) -> Bool {
  totals.size == weights.size and every i in 0..weights.size {
    every j in 0..weights.size {
      if was_on_legs_of(legs, i, j) {
        (totals[j].units - legs.size) * weights[i] <= (totals[i].units + legs.size) * weights[j]
      }
    }
  }
}

spec fn was_on_legs_of(legs: [Leg], member: Int, mate: Int) -> Bool {
  every leg in legs {
    leg.aboard.get(member) == true or leg.aboard.get(mate) != true
  }
}

// Divides an amount among the legs by the value of their catch, and each leg's part among those
// aboard by their weights. Returns what each crew member gets. Nobody gets the part of a leg on
// which nobody aboard has any weight.
pub fn share_out(amount: Amount, legs: [Leg], weights: [Int]) -> List<Money> {
  proved require amount.units <= value_of(legs)
  proved require every leg in legs { leg.aboard.size == weights.size }
  proved require every weight in weights { weight >= 0 }
  claim result.size == weights.size
  claim result.sum() <= amount
  claim if every leg in legs { has_taker(leg, weights) } { result.sum() == amount }
  claim every i, total in result { 0 <= total.units <= caught_on_legs(legs, i) }
  claim every i, total in result {
    if weights[i] == 0 { total == 0 }
  }

  // Nobody gets more than the part of the amount that their legs earned, plus a cent for each leg.
  claim every i, total in result {
    total.units * value_of(legs)
      <= amount.units * caught_on_legs(legs, i) + legs.size * value_of(legs)
  }

  claim every i, total in result {
    is_fair_part(total.units, amount.units, as_spec_legs(legs), weights, i)
  }

  claim keeps_ratios(result, legs, weights)

  spec spec_legs = as_spec_legs(legs)
  spec whole = value_of(legs)
  prove spec_legs.sum(leg => leg.value) == whole
  parts = split(amount, legs.map(leg => leg.value.units))
  var totals = List.filled(weights.size, Money(0))
  for at, leg in legs {
    invariant every i, total in totals {
      total.units * value_of(legs)
        <= amount.units * caught_on_legs(legs[..at], i) + at * value_of(legs)
    }

    invariant every i, total in totals {
      spec_legs[..at].sum(done => least_cut(amount.units, whole, done, weights, i)) <= total.units
    }

    invariant every i, total in totals {
      total.units <= spec_legs[..at].sum(done => most_cut(amount.units, whole, done, weights, i))
    }

    invariant keeps_ratios(totals, legs[..at], weights)
    invariant totals.sum() <= parts[..at].sum()
    invariant if every each_leg in legs { has_taker(each_leg, weights) } {
      totals.sum() == parts[..at].sum()
    }

    invariant every i, total in totals { 0 <= total.units <= caught_on_legs(legs[..at], i) }

    cuts = split_leg(parts[at], leg, weights)
    proof cuts_are_fair(cuts, parts[at].units, amount.units, whole, spec_legs[at], weights)
    spec before = totals
    add_each(edit totals, cuts)
    proof ratios_add_up(before, cuts, totals, parts[at].units, legs, at, weights)

    // A leg adds at most its own part to the total of someone aboard, and nothing to the others.
    prove parts[at].units * value_of(legs) <= amount.units * leg.value.units + value_of(legs)
    prove every i, total in totals {
      total.units * value_of(legs)
        <= amount.units * caught_on_legs(legs[..at + 1], i) + (at + 1) * value_of(legs)
    } by {
      prove caught_on_legs(legs[..at + 1], i)
        == caught_on_legs(legs[..at], i) + if leg.aboard[i] { leg.value.units } else { 0 }
      prove cuts[i].units * value_of(legs)
        <= amount.units * (if leg.aboard[i] { leg.value.units } else { 0 }) + value_of(legs)
    }
  }

  totals
}

fn split_leg(part: Money, leg: Leg, weights: [Int]) -> List<Money> {
  proved require part >= 0 and leg.aboard.size == weights.size
  proved require every weight in weights { weight >= 0 }
  claim result.size == weights.size
  claim result.sum() == if has_taker(leg, weights) { part } else { 0 }
  claim is_fair_split(result, part.units, weights_aboard(leg.aboard, weights))
  claim every i, cut in result {
    0 <= cut <= if leg.aboard[i] and weights[i] > 0 { part } else { 0 }
  }

  split(part, List.filled_by(weights.size, i => if leg.aboard[i] { weights[i] } else { 0 }))
}

fn add_each(edit totals: [Money], amounts: [Money]) {
  proved require totals.size == amounts.size
  proved require every i in 0..totals.size {
    0 <= totals[i] <= max_amount and 0 <= amounts[i] <= max_amount
  }

  claim every i in 0..totals.size { totals[i] == (old totals)[i] + amounts[i] }
  claim totals.sum() == (old totals).sum() + amounts.sum()

  for i, amount in amounts { totals[i] += amount }
}
