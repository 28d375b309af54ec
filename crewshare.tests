import ./src/auction { Day }
import ./src/money { max_amount }
import ./src/problem { Category }
import ./tests/helpers {
  bill, correction, dated, food, fuel, hand, most, no_loss, payouts, repairs, usual, with_bonus,
}

// A trip of four days, with a lot of the given value on each of the first few. The first of the
// crew is the skipper and has two shares, and the other two have one each.
fn trip_of(daily_catch: [Money], bills: [(Category, Money)]) -> Trip {
  Trip {
    lots: List.filled_by(daily_catch.size, i => dated(i, Day(i + 1), 1, daily_catch[i])),
    corrections: [],
    expenses: bills.map(((category, amount)) => bill(category, amount)),
    crew: [
      Member { ..hand(1, shares: 200), is_skipper: true },
      hand(2, shares: 100),
      hand(3, shares: 100),
    ],
  }
}

test "each expense comes off its own side of the split" {
  settled =
    settle(trip_of([6000, 6000], [(fuel, 2000), (food, 400), (repairs, 700)]), usual, no_loss)
  expect settled.sales == 12_000 and settled.expenses == 3100
  expect settled.owner.share == 4000 and settled.owner.payout == 3300 and settled.owner.top_up == 0
  expect payouts(settled) == [2800, 1400, 1400]
}

test "an owner's expense that's more than the sales leaves the crew's pay alone" {
  settled = settle(trip_of([1000], [(repairs, 5000)]), usual, no_loss)
  expect payouts(settled) == [300, 150, 150]
  expect settled.owner.payout == 0 and settled.owner.top_up == 4600
}

test "a late joiner shares only in the corrected catch of their own days" {
  var trip = trip_of([3000, 3000, 1000, 500], [(fuel, 4000)])
  trip.corrections = [correction(3, 1)]
  trip.crew[2] = hand(3, [(3, 4)], shares: 100)
  settled = settle(trip, usual, no_loss)
  expect settled.crew.map(slip => slip.catch_aboard) == [8000, 8000, 2000]
  expect payouts(settled) == [1500, 750, 150]
}

test "the owner advances what the sales don't cover" {
  settled = settle(trip_of([1000], [(fuel, 1500), (food, 200)]), usual, no_loss)
  expect payouts(settled) == [0, 0, 0]
  expect settled.owner.advanced == 700 and settled.owner.top_up == 700
}

test "an odd cent goes to the crew and not the owner" {
  settled = settle(trip_of([0.02], []), usual, no_loss)
  expect settled.owner.payout == 0 and payouts(settled) == [0.01, 0.01, 0]
}

test "the owner's part has to be between 0 and 100 percent" {
  trip = trip_of([100], [])
  expect settle(trip, Agreement { ..usual, owner_percent: 0 }, no_loss).owner.payout == 0
  expect settle(trip, Agreement { ..usual, owner_percent: 100 }, no_loss).owner.payout == 100
  expect settle(
    trip,
    Agreement { ..usual, owner_percent: each(-0.01, 100.01) },
    no_loss,
  ) fails :bad_percent
}

test "a poor trip's loss is carried, but not the owner's own expenses" {
  poor = trip_of([1000], [(fuel, 1500), (food, 200), (repairs, 900)])
  settled = settle(poor, usual, Loss { common: 10, crew: 1 })
  expect settled.carried == Loss { common: 510, crew: 201 }
  expect settled.owner.top_up == 1600 and settled.owner.recovered == 0
}

test "each loss is recovered from its own side, and only once" {
  good = trip_of([10_500], [])
  first = settle(good, usual, Loss { common: 500, crew: 200 })
  expect first.owner.recovered == 700 and first.owner.payout == 4000
  expect payouts(first) == [2900, 1450, 1450] and first.carried == no_loss
  expect settle(good, usual, first.carried).owner.recovered == 0
}

test "the agreement limits how much of a trip goes to old losses" {
  gentle = Agreement { ..usual, recovery_percent: 25 }
  settled = settle(trip_of([5000], [(fuel, 1000)]), gentle, Loss { common: 9000, crew: 9000 })
  expect settled.carried == Loss { common: 8000, crew: 8550 }
  expect payouts(settled) == [675, 337.50, 337.50]
}

test "the owner's share goes toward the crew's expenses before the owner has to pay in" {
  settled = settle(trip_of([1000], [(food, 700)]), usual, no_loss)
  expect settled.owner.payout == 300 and settled.owner.top_up == 0
  expect settled.carried == Loss { common: 0, crew: 100 }
}

test "a loss or a recovery that's out of range is refused" {
  trip = trip_of([100], [])
  expect settle(trip, usual, Loss { common: -0.01, crew: 0 }) fails :negative_loss
  expect settle(trip, usual, Loss { common: 0, crew: -0.01 }) fails :negative_loss
  expect settle(trip, usual, Loss { common: 0, crew: max_amount + 0.01 }) fails :too_large
  expect settle(trip, Agreement { ..usual, recovery_percent: 101 }, no_loss) fails :bad_percent
}

test "a trip that would carry a loss past the limit is refused, and not every trip after it" {
  at_limit = Loss { common: max_amount, crew: max_amount }
  expect settle(trip_of([], [(each(fuel, food), 0.01)]), usual, at_limit) fails :too_large

  // The loss that the office still holds is good for any trip that doesn't add to it.
  expect settle(trip_of([], [(repairs, 5)]), usual, at_limit).carried == at_limit
  expect settle(trip_of([100], [(fuel, 40)]), usual, at_limit).owner.recovered == 60
}

test "the owner makes a share up to the minimum for the days aboard" {
  var trip = trip_of([2000], [])
  trip.crew[0].daily_minimum = 100
  trip.crew[1].daily_minimum = 100
  trip.crew.push(Member { ..hand(4, [(3, 4)], shares: 0), daily_minimum: 60 })
  settled = settle(trip, usual, no_loss)
  expect settled.crew.map(slip => slip.days_aboard) == [4, 4, 4, 2]
  expect settled.crew.map(slip => slip.guarantee) == [0, 100, 0, 120]
  expect payouts(settled) == [600, 400, 300, 120]
  expect settled.owner.guarantees == 220 and settled.owner.payout == 580
}

test "a minimum is paid even when nothing was caught, and isn't carried as a loss" {
  var trip = trip_of([], [(fuel, 300)])
  trip.crew[2].daily_minimum = 50
  settled = settle(trip, usual, no_loss)
  expect payouts(settled) == [0, 0, 200]
  expect settled.owner.top_up == 500 and settled.carried == Loss { common: 300, crew: 0 }
}

test "guarantees that add up to too much are refused" {
  var trip = trip_of([], [])
  for edit member in trip.crew { member.daily_minimum = max_amount.div(8, :down) }
  expect settle(trip, usual, no_loss) fails :too_large
}

const bonus_terms = with_bonus(5, 4000)

test "the owner pays the skipper a bonus on what's above the threshold after common costs" {
  settled = settle(trip_of([13_000], [(fuel, 2000)]), bonus_terms, Loss { common: 1000, crew: 0 })
  expect settled.crew.map(slip => slip.bonus) == [300, 0, 0]
  expect payouts(settled) == [3300, 1500, 1500]
  expect settled.owner.bonuses == 300 and settled.owner.payout == 3700
  expect settle(trip_of([each(0, 3999, 4000)], []), bonus_terms, no_loss).owner.bonuses == 0
}

test "a relief skipper's bonus is only for their own days, and a handover day is halved" {
  var trip = trip_of([5000, 2000, 2000, 1000], [])
  trip.crew[0] = Member { ..hand(1, [(1, 2)], shares: 200), is_skipper: true }
  trip.crew[1] = Member { ..hand(2, [(2, 3)], shares: 100), is_skipper: true }
  settled = settle(trip, bonus_terms, no_loss)
  expect settled.crew.map(slip => slip.bonus) == [180, 90, 0]

  // The last day had no skipper, so its part of the bonus stays with the owner.
  expect settled.owner.bonuses == 270 and settled.owner.payout == 3730
}

test "a bonus counts toward the skipper's minimum" {
  var trip = trip_of([10_000], [])
  trip.crew[0].daily_minimum = 1000
  slip = settle(trip, bonus_terms, no_loss).crew[0]
  expect (slip.share, slip.bonus, slip.guarantee, slip.payout) == (3000, 300, 700, 4000)
}

test "a bonus that's out of range is refused" {
  expect settle(trip_of([1], []), with_bonus(100.01, 0), no_loss) fails :bad_percent
  expect settle(trip_of([1], []), with_bonus(5, -0.01), no_loss) fails :negative_threshold
}

test "each total may be as much as 10^18 cents, all on the same trip" {
  var trip = trip_of([most], [(fuel, most), (food, most), (repairs, most)])
  trip.crew[1] = Member { ..hand(2, [(1, 1)], shares: 100), daily_minimum: most }
  settled = settle(trip, usual, Loss { common: most, crew: 0 })
  expect settled.owner.top_up == most + most + most and payouts(settled) == [0, most, 0]
  expect settled.carried == Loss { common: most, crew: most }
}

test "any figures at all are settled or refused with a reason" (
  trip: Trip,
  agreement: Agreement,
  brought: Loss,
) {
  _ = settle(trip, each(agreement, bonus_terms), each(brought, no_loss)) catch problem {
    expect not explain(problem).is_empty()
    return
  }
}
