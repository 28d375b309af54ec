// Shares money out among those who were aboard when the catch was made.
//
// A leg is a part of the trip in which the same people were aboard for each catch. Sharing by leg,
// and not by lot, keeps rounding to a cent or two however many lots there are.

import ./auction { Sale }
import ./crew { Member }
import ./money { Amount, Money, max_amount }

// `aboard` has an item for each crew member, and `value` is what the leg's catch sold for.
pub data Leg { aboard: List<Bool>, value: Amount }

// What the lots that were caught while someone was aboard sold for.
pub spec fn caught_with(member: Member, sales: [Sale]) -> Int {
  sales.sum(sale => if member.was_aboard(sale.caught_on) { sale.value.units } else { 0 })
}

// Returns the legs in the order of their days.
pub fn legs_of(sales: [Sale], crew: [Member]) -> List<Leg> {
  var legs = List<Leg>()
  for sale in sales.sorted_by(sale => sale.caught_on) {
    aboard = crew.map(member => member.was_aboard(sale.caught_on))
    if legs.last() is some(last) and last.aboard == aboard {
      legs[legs.size - 1].value += sale.value
    } else {
      legs.push(Leg { aboard, value: sale.value })
    }
  }

  legs
}

// What the catch of the legs that one crew member was on sold for.
pub fn catch_aboard(legs: [Leg], member: Size) -> Amount {
  legs.sum(leg => if leg.aboard[member] { leg.value } else { 0 })
}

// Divides an amount among the legs by the value of their catch, and each leg's part among those
// aboard by their weights. Returns what each crew member gets. Nobody gets the part of a leg on
// which nobody aboard has any weight.
pub fn share_out(amount: Amount, legs: [Leg], weights: [Int]) -> List<Money> {
  parts = split(amount, legs.map(leg => leg.value.units))
  var totals = List.filled(weights.size, Money(0))
  for at, leg in legs {
    cuts = split(parts[at], List.filled_by(weights.size, i => if leg.aboard[i] {
      weights[i]
    } else {
      0
    }))

    for i, cut in cuts { totals[i] += cut }
  }

  totals
}

// Splits an amount in proportion to the weights. If they're all zero, so is each part.
fn split(amount: Money, weights: [Int]) -> List<Money> {
  if weights.all(weight => weight == 0) { return List.filled(weights.size, Money(0)) }
  amount.split_by_weights(weights) else panic("weights are never negative")
}
