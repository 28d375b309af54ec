// The owner's worked examples of trips whose answers may surprise an office.

import /crewshare { Agreement, settle }
import /src/crew { Member }
import /src/problem { LotId }
import /src/split { Loss }
import ./helpers { bill, dated, food, hand, no_loss, payouts, plain_trip, usual }

test "repaying a common loss can leave the crew with a loss of its own" {
  var trip = plain_trip()
  trip.expenses.push(bill(food, 400))
  settled = settle(trip, usual, Loss { common: 5000, crew: 0 })
  expect settled.owner.recovered == 5000 and settled.owner.top_up == 400
  expect payouts(settled) == [0, 0] and settled.carried == Loss { common: 0, crew: 400 }
}

test "a loss counts as repaid even if the owner then has to make up the minimums" {
  var trip = plain_trip()
  for edit member in trip.crew { member.daily_minimum = 100 }
  settled = settle(trip, usual, Loss { common: 0, crew: 3000 })
  expect settled.owner.recovered == 3000 and settled.carried == no_loss
  expect settled.crew.map(slip => (slip.share, slip.guarantee)) == [(0, 400), (0, 400)]
  expect payouts(settled) == [400, 400] and settled.owner.payout == 1200
}

test "a crew on minimums alone needs someone with a share, even if the owner takes everything" {
  var trip = plain_trip()
  for edit member in trip.crew { member = Member { ..member, shares: 0, daily_minimum: 100 } }
  agreement = Agreement { ..usual, owner_percent: 100 }
  expect settle(trip, agreement, no_loss) fails :nobody_aboard(LotId(1))

  trip.crew[0].shares = 1
  settled = settle(trip, agreement, no_loss)
  expect payouts(settled) == [400, 400] and settled.owner.payout == 4200
}

test "one more cent to divide can cost someone a cent" {
  var trip = plain_trip()
  trip.crew = [hand(1, shares: 6), hand(2, shares: 6), hand(3, shares: 2)]
  agreement = Agreement { ..usual, owner_percent: 0 }

  trip.lots = [dated(1, 1, 1, 0.10)]
  expect payouts(settle(trip, agreement, no_loss)) == [0.04, 0.04, 0.02]

  trip.lots = [dated(1, 1, 1, 0.11)]
  expect payouts(settle(trip, agreement, no_loss)) == [0.05, 0.05, 0.01]
}

test "someone with no stints has no minimum, and nothing to take their charges off" {
  var trip = plain_trip()
  trip.crew[1] = Member { ..hand(2, []), daily_minimum: 100, personal_charges: 50 }
  settled = settle(trip, usual, no_loss)
  slip = settled.crew[1]
  expect (slip.days_aboard, slip.guarantee, slip.charges_taken) == (0, 0, 0)
  expect payouts(settled) == [3000, 0] and settled.owner.payout == 2000
}
