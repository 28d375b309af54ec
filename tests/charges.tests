// The owner's worked examples of personal charges, and their limits, through `settle`.

import /crewshare { Agreement, Settlement, Trip, settle }
import /src/auction { Mix }
import /src/crew { Member, Stint }
import /src/money { Money }
import /src/problem { MemberId }
import /src/split { Loss }
import ./helpers {
  bill, cod, entry, hand, most, no_loss, payouts, plain_trip, repairs, usual, with_bonus,
}

fn trip_charging(first: Money, second: Money) -> Trip {
  var trip = plain_trip()
  trip.crew[0].personal_charges = first
  trip.crew[1].personal_charges = second
  trip
}

fn Settlement.taken(self) -> List<Money> { @crew.map(slip => slip.charges_taken) }

test "charges come off one member's payout and go to the owner, and aren't an expense" {
  settled = settle(trip_charging(120.50, 0), usual, no_loss)
  expect settled.crew.map(slip => slip.share) == [1500, 1500]
  expect settled.taken() == [120.50, 0] and payouts(settled) == [1379.50, 1500]
  expect settled.owner.share == 2000 and settled.owner.charges_taken == 120.50
  expect settled.owner.payout == 2120.50 and settled.expenses == 0
}

test "the owner's slip has the total of the charges, and the bonus is as it was" {
  var trip = trip_charging(300, 45.25)
  trip.crew[0].is_skipper = true
  settled = settle(trip, with_bonus(10, 3000), no_loss)
  expect settled.crew[0].bonus == 200 and payouts(settled) == [1400, 1454.75]
  expect settled.owner.charges_taken == 345.25 and settled.owner.payout == 2145.25
}

test "charges lower the owner's top-up first, and the rest is paid out" {
  var trip = trip_charging(100, 0)
  trip.expenses.push(bill(repairs, 2300))
  small = settle(trip, usual, no_loss)
  expect small.crew[0].payout == 1400 and small.owner.top_up == 200 and small.owner.payout == 0

  trip.crew[0].personal_charges = 450
  large = settle(trip, usual, no_loss)
  expect large.crew[0].payout == 1050 and large.owner.top_up == 0 and large.owner.payout == 150
}

test "charges don't change what's recovered or carried" {
  gentle = Agreement { ..usual, recovery_percent: 10 }
  settled = settle(trip_charging(0, 50), gentle, Loss { common: 1000, crew: 0 })
  expect payouts(settled) == [1350, 1300]
  expect settled.owner.share == 1800 and settled.owner.payout == 1850
  expect settled.owner.recovered == 500 and settled.carried == Loss { common: 500, crew: 0 }
}

test "a late joiner's charges come off their part of a mixed lot" {
  var trip = trip_charging(0, 75)
  trip.crew[1].stints = [Stint { first: 3, last: 4 }]
  trip.lots[0].mixed = Mix { species: cod, first: 1, last: 4 }
  trip.logbook.push(entry(cod, 1, 300))
  trip.logbook.push(entry(cod, 3, 100))
  settled = settle(trip, usual, no_loss)
  expect settled.crew[1].share == 375 and payouts(settled) == [2625, 300]
  expect settled.owner.payout == 2075
}

test "charges may take all of someone's pay, but never ask them for money" {
  settled = settle(trip_charging(each(1500, 1500.01, most), 0), usual, no_loss)
  expect settled.taken() == [1500, 0] and payouts(settled) == [0, 1500]
  expect settled.owner.charges_taken == 1500 and settled.owner.payout == 3500
  expect settled.carried == no_loss
}

test "charges take only what the share and bonus leave above the minimum" {
  var trip = trip_charging(each(300, 300.01, 2000), 250)
  trip.crew[0].is_skipper = true
  for edit member in trip.crew { member.daily_minimum = 350 }
  settled = settle(trip, with_bonus(10, 3000), no_loss)
  expect settled.taken() == [300, 100] and payouts(settled) == [1400, 1400]
  expect settled.owner.guarantees == 0 and settled.owner.payout == 2200
}

test "nothing comes off someone who's paid just their minimum" {
  var trip = trip_charging(50, 0)
  trip.crew[0].daily_minimum = 400
  trip.crew.push(Member { ..hand(3, shares: 0), daily_minimum: 60, personal_charges: 20 })
  settled = settle(trip, usual, no_loss)
  expect settled.crew.map(slip => slip.guarantee) == [100, 0, 240]
  expect settled.taken() == [0, 0, 0] and payouts(settled) == [1600, 1500, 240]
  expect settled.owner.charges_taken == 0 and settled.owner.payout == 1660
}

test "negative charges are refused, and the member is named" {
  expect settle(trip_charging(50, -0.01), usual, no_loss) fails :negative_charges(MemberId(2))
}

test "the charges may come to 10^18 cents in all, and no more" {
  expect settle(trip_charging(most - 0.01, 0.01), usual, no_loss).sales == 5000
  expect settle(trip_charging(most, 0.01), usual, no_loss) fails :too_large
  expect settle(trip_charging(0, most + 0.01), usual, no_loss) fails :too_large
  expect settle(trip_charging(most, Money.units(Int.max_value())), usual, no_loss) fails :too_large
}
