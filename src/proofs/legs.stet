// Lemmas about rounding, for the claims on `share_out`, and about what the legs depend on.

part of legs

// A fair split of a leg's fair part is within that leg's least and most cuts.
proof fn cuts_are_fair(
  cuts: [Money],
  part: Int,
  amount: Int,
  whole: Int,
  leg: SpecLeg,
  weights: [Int],
) {
  require amount >= 0 and leg.value >= 0 and every weight in weights { weight >= 0 }
  require part_down(amount, leg.value, whole) <= part <= part_up(amount, leg.value, whole)
  require is_fair_split(cuts, part, weights_aboard(leg.aboard, weights))
  claim every i, cut in cuts {
    least_cut(amount, whole, leg, weights, i)
      <= cut.units
      <= most_cut(amount, whole, leg, weights, i)
  } by {
    spec aboard = weights_aboard(leg.aboard, weights)

    // A larger part never makes a smaller cut, so the part's bounds carry over to each cut.
    parts_grow(part_down(amount, leg.value, whole), part, aboard[i], aboard.sum())
    parts_grow(part, part_up(amount, leg.value, whole), aboard[i], aboard.sum())
  }
}

// Adding one more leg's cuts to the totals keeps their ratios.
proof fn ratios_add_up(
  before: [Money],
  cuts: [Money],
  after: [Money],
  part: Int,
  legs: [Leg],
  at: Int,
  weights: [Int],
) {
  require 0 <= at < legs.size and part >= 0 and every weight in weights { weight >= 0 }
  require keeps_ratios(before, legs[..at], weights)
  require is_fair_split(cuts, part, weights_aboard(legs[at].aboard, weights))
  require after.size == before.size and every i, total in after { total == before[i] + cuts[i] }
  claim keeps_ratios(after, legs[..at + 1], weights)

  spec aboard = weights_aboard(legs[at].aboard, weights)
  prove every i in 0..weights.size {
    every j in 0..weights.size {
      if was_on_legs_of(legs[..at + 1], i, j) {
        (after[j].units - at - 1) * weights[i] <= (after[i].units + at + 1) * weights[j]
      }
    }
  } by {
    parts_keep_ratio(part, weights[i], weights[j], aboard.sum())
    parts_grow(0, part, aboard[i], aboard.sum())
    prove (cuts[j].units - 1) * weights[i] <= (cuts[i].units + 1) * weights[j] by {
      cases legs[at].aboard.get(j) == true
    }
  }
}

// The legs go by who was aboard, and not by what they owe.
pub proof fn legs_ignore_charges(days: List<CatchDay>, crew: List<Member>, other: List<Member>) {
  require days.sum(caught => caught.value) <= max_amount
  require differ_only_in_charges(crew, other)
  claim legs_of(days, crew) == legs_of(days, other)

  spec_legs_ignore_charges(days, crew, other)
  spec one = legs_of(days, crew)
  spec two = legs_of(days, other)
  prove as_spec_legs(one) == as_spec_legs(two)
  prove every i, leg in one { leg == two[i] } by {
    prove as_spec_legs(one)[i] == as_spec_legs(two)[i]
  }
}

proof fn spec_legs_ignore_charges(days: [CatchDay], crew: [Member], other: [Member]) {
  require differ_only_in_charges(crew, other)
  claim spec_legs_of(days, crew) == spec_legs_of(days, other)

  if days.last() is some(caught) {
    spec_legs_ignore_charges(days[..days.size - 1], crew, other)
    prove crew.map(member => member.was_aboard(caught.day))
      == other.map(member => member.was_aboard(caught.day))
  }
}

proof fn parts_keep_ratio(amount: Int, weight: Int, other: Int, whole: Int) {
  require amount >= 0 and weight >= 0 and other >= 0
  claim (part_up(amount, other, whole) - 1) * weight
    <= (part_down(amount, weight, whole) + 1) * other
}

proof fn parts_grow(less: Int, more: Int, weight: Int, whole: Int) {
  require 0 <= less <= more and weight >= 0
  claim 0 <= part_down(less, weight, whole) <= part_down(more, weight, whole)
  claim part_up(less, weight, whole) <= part_up(more, weight, whole)
}
