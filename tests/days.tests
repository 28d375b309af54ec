// The owner's worked examples of the days of catch, through `settle`.

import /crewshare { Agreement, Bonus, Settlement, Trip, settle }
import /src/auction { Day, Kilograms, Lot }
import /src/crew { Member, Stint }
import /src/money { Amount, Money }
import /src/problem { LotId, MemberId }
import /src/split { Loss }

const terms = Agreement {
  owner_percent: 40,
  recovery_percent: 100,
  skipper_bonus: Bonus { percent: 0, threshold: 0 },
  cost_rules: [],
}

const no_loss = Loss { common: 0, crew: 0 }

fn dated(id: Int, caught_on: Day, weight: Kilograms, price_per_kg: Money) -> Lot {
  Lot { id: LotId(id), caught_on, weight, price_per_kg }
}

fn hand(id: Int, first: Day, last: Day) -> Member {
  stints: List<Stint> = [Stint { first, last }]
  Member { id: MemberId(id), is_skipper: false, shares: 1, daily_minimum: 0, stints }
}

// Member 1 is aboard on days 1 to 4, and member 2 joins on day 3.
fn trip_of(lots: [Lot]) -> Trip {
  Trip { lots, corrections: [], expenses: [], crew: [hand(1, 1, 4), hand(2, 3, 4)] }
}

fn Settlement.day_values(self) -> List<(Day, Amount)> {
  @days.map(caught => (caught.day, caught.value))
}

fn Settlement.payouts(self) -> List<Money> { @crew.map(slip => slip.payout) }

test "a trip with no logbook lists its days too" {
  trip = trip_of([dated(1, 4, 100, 4), dated(2, 1, 100, 5), dated(3, 4, 100, 1)])
  settled = settle(trip, terms, no_loss)
  expect settled.day_values() == [(1, 500), (4, 500)]
  expect settled.owner.payout == 400 and settled.payouts() == [450, 150]
}

test "the first lot that nobody was aboard for is named, and not the earliest" {
  trip = trip_of([dated(5, 1, 1, 1), dated(7, 9, 1, 1), dated(6, 0, 1, 1), dated(4, 9, 1, 1)])
  expect settle(trip, terms, no_loss) fails :nobody_aboard(LotId(7))
}
