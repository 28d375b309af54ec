// The owner's worked examples of personal charges, and their limits, through `settle`.

import /crewshare { Agreement, Bonus, Settlement, Trip, settle }
import /src/auction { Lot, Mix }
import /src/crew { Member, Stint }
import /src/expenses { CostRule, Expense }
import /src/logbook { LogEntry }
import /src/money { Money }
import /src/problem { Category, LotId, MemberId, Species }
import /src/split { Loss }

const repairs = Category(1)

const terms = Agreement {
  owner_percent: 40,
  recovery_percent: 100,
  skipper_bonus: Bonus { percent: 0, threshold: 0 },
  cost_rules: [CostRule(repairs, :owner)],
}

const with_bonus = Agreement { ..terms, skipper_bonus: Bonus { percent: 10, threshold: 3000 } }
const no_loss = Loss { common: 0, crew: 0 }
const most = Money.units(1_000_000_000_000_000_000)

fn hand(id: Int, personal_charges: Money) -> Member {
  stints: List<Stint> = [Stint { first: 1, last: 4 }]
  Member {
    id: MemberId(id),
    is_skipper: false,
    shares: 1,
    daily_minimum: 0,
    stints,
    personal_charges,
  }
}

// With no charges, this trip pays the owner 2,000.00, and members 1 and 2 1,500.00 each.
fn trip_charging(first: Money, second: Money) -> Trip {
  lot = Lot { id: LotId(1), caught_on: 1, weight: 1000, price_per_kg: 5 }
  Trip { lots: [lot], corrections: [], expenses: [], crew: [hand(1, first), hand(2, second)] }
}

fn Settlement.taken(self) -> List<Money> { @crew.map(slip => slip.charges_taken) }

fn Settlement.payouts(self) -> List<Money> { @crew.map(slip => slip.payout) }

test "charges come off one member's payout and go to the owner, and aren't an expense" {
  settled = settle(trip_charging(120.50, 0), terms, no_loss)
  expect settled.crew.map(slip => slip.share) == [1500, 1500]
  expect settled.taken() == [120.50, 0] and settled.payouts() == [1379.50, 1500]
  expect settled.owner.share == 2000 and settled.owner.charges_taken == 120.50
  expect settled.owner.payout == 2120.50 and settled.expenses == 0
}

test "the owner's slip has the total of the charges, and the bonus is as it was" {
  var trip = trip_charging(300, 45.25)
  trip.crew[0].is_skipper = true
  settled = settle(trip, with_bonus, no_loss)
  expect settled.crew[0].bonus == 200 and settled.payouts() == [1400, 1454.75]
  expect settled.owner.charges_taken == 345.25 and settled.owner.payout == 2145.25
}

test "charges lower the owner's top-up first, and the rest is paid out" {
  var trip = trip_charging(100, 0)
  trip.expenses.push(Expense { category: repairs, amount: 2300 })
  small = settle(trip, terms, no_loss)
  expect small.crew[0].payout == 1400 and small.owner.top_up == 200 and small.owner.payout == 0

  trip.crew[0].personal_charges = 450
  large = settle(trip, terms, no_loss)
  expect large.crew[0].payout == 1050 and large.owner.top_up == 0 and large.owner.payout == 150
}

test "charges don't change what's recovered or carried" {
  gentle = Agreement { ..terms, recovery_percent: 10 }
  settled = settle(trip_charging(0, 50), gentle, Loss { common: 1000, crew: 0 })
  expect settled.payouts() == [1350, 1300]
  expect settled.owner.share == 1800 and settled.owner.payout == 1850
  expect settled.owner.recovered == 500 and settled.carried == Loss { common: 500, crew: 0 }
}

test "a late joiner's charges come off their part of a mixed lot" {
  cod = Species(1)
  var trip = trip_charging(0, 75)
  trip.crew[1].stints = [Stint { first: 3, last: 4 }]
  trip.lots[0].mixed = Mix { species: cod, first: 1, last: 4 }
  trip.logbook.push(LogEntry { day: 1, species: cod, weight: 300 })
  trip.logbook.push(LogEntry { day: 3, species: cod, weight: 100 })
  settled = settle(trip, terms, no_loss)
  expect settled.crew[1].share == 375 and settled.payouts() == [2625, 300]
  expect settled.owner.payout == 2075
}

test "charges may take all of someone's pay, but never ask them for money" {
  settled = settle(trip_charging(each(1500, 1500.01, most), 0), terms, no_loss)
  expect settled.taken() == [1500, 0] and settled.payouts() == [0, 1500]
  expect settled.owner.charges_taken == 1500 and settled.owner.payout == 3500
  expect settled.carried == no_loss
}

test "charges take only what the share and bonus leave above the minimum" {
  var trip = trip_charging(each(300, 300.01, 2000), 250)
  trip.crew[0].is_skipper = true
  for edit member in trip.crew { member.daily_minimum = 350 }
  settled = settle(trip, with_bonus, no_loss)
  expect settled.taken() == [300, 100] and settled.payouts() == [1400, 1400]
  expect settled.owner.guarantees == 0 and settled.owner.payout == 2200
}

test "nothing comes off someone who's paid just their minimum" {
  var trip = trip_charging(50, 0)
  trip.crew[0].daily_minimum = 400
  trip.crew.push(Member { ..hand(3, 20), shares: 0, daily_minimum: 60 })
  settled = settle(trip, terms, no_loss)
  expect settled.crew.map(slip => slip.guarantee) == [100, 0, 240]
  expect settled.taken() == [0, 0, 0] and settled.payouts() == [1600, 1500, 240]
  expect settled.owner.charges_taken == 0 and settled.owner.payout == 1660
}

test "negative charges are refused, and the member is named" {
  expect settle(trip_charging(50, -0.01), terms, no_loss) fails :negative_charges(MemberId(2))
}

test "the charges may come to 10^18 cents in all, and no more" {
  expect settle(trip_charging(most - 0.01, 0.01), terms, no_loss).sales == 5000
  expect settle(trip_charging(most, 0.01), terms, no_loss) fails :too_large
  expect settle(trip_charging(0, most + 0.01), terms, no_loss) fails :too_large
  expect settle(trip_charging(most, Money.units(Int.max_value())), terms, no_loss) fails :too_large
}
