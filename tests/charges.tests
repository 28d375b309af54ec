// The owner's worked examples of personal charges, and their limits, through `settle`.

import /crewshare { Agreement, Bonus, Trip, settle }
import /src/auction { Lot }
import /src/crew { Member, Stint }
import /src/money { Money }
import /src/problem { LotId, MemberId }
import /src/split { Loss }

const terms = Agreement {
  owner_percent: 40,
  recovery_percent: 100,
  skipper_bonus: Bonus { percent: 0, threshold: 0 },
  cost_rules: [],
}

const no_loss = Loss { common: 0, crew: 0 }
const most = Money.units(1_000_000_000_000_000_000)

fn hand(id: Int, personal_charges: Money) -> Member {
  stints: List<Stint> = [Stint { first: 1, last: 4 }]
  Member {
    id: MemberId(id),
    is_skipper: false,
    shares: 1,
    daily_minimum: 0,
    stints,
    personal_charges,
  }
}

// With no charges, this trip pays the owner 2,000.00, and members 1 and 2 1,500.00 each.
fn trip_charging(first: Money, second: Money) -> Trip {
  lot = Lot { id: LotId(1), caught_on: 1, weight: 1000, price_per_kg: 5 }
  Trip { lots: [lot], corrections: [], expenses: [], crew: [hand(1, first), hand(2, second)] }
}

test "negative charges are refused, and the member is named" {
  expect settle(trip_charging(50, -0.01), terms, no_loss) fails :negative_charges(MemberId(2))
}

test "the charges may come to 10^18 cents in all, and no more" {
  expect settle(trip_charging(most - 0.01, 0.01), terms, no_loss).sales == 5000
  expect settle(trip_charging(most, 0.01), terms, no_loss) fails :too_large
  expect settle(trip_charging(0, most + 0.01), terms, no_loss) fails :too_large
  expect settle(trip_charging(most, Money.units(Int.max_value())), terms, no_loss) fails :too_large
}
