// The figures that the tests start from.

import /crewshare { Agreement, Bonus, Settlement, Trip }
import /src/auction { Correction, Day, Kilograms, Lot, Mix }
import /src/crew { Member, Stint }
import /src/expenses { CostRule, Expense }
import /src/logbook { LogEntry }
import /src/money { Money, Percent }
import /src/problem { Category, LotId, MemberId, Species }
import /src/split { Loss }

pub const fuel = Category(1)
pub const food = Category(2)
pub const repairs = Category(3)

pub const cod = Species(1)
pub const haddock = Species(2)

pub const usual = Agreement {
  owner_percent: 40,
  recovery_percent: 100,
  skipper_bonus: Bonus { percent: 0, threshold: 0 },
  cost_rules: [CostRule(fuel, :common), CostRule(food, :crew), CostRule(repairs, :owner)],
}

pub const no_loss = Loss { common: 0, crew: 0 }

// The limit in NOTES.md, written out so that the tests would notice a change to `max_amount`.
pub const most = Money.units(1_000_000_000_000_000_000)

pub fn with_bonus(percent: Percent, threshold: Money) -> Agreement {
  Agreement { ..usual, skipper_bonus: Bonus { percent, threshold } }
}

// A crew member with no minimum or charges. Each stint is given as its first and last day.
pub fn hand(id: Int, stints: [(Day, Day)] = [(1, 4)], shares: Int = 1) -> Member {
  Member {
    id: MemberId(id),
    is_skipper: false,
    shares,
    daily_minimum: 0,
    stints: stints.map(((first, last)) => Stint { first, last }),
  }
}

pub fn dated(id: Int, caught_on: Day, weight: Kilograms, price_per_kg: Money) -> Lot {
  Lot { id: LotId(id), caught_on, weight, price_per_kg }
}

pub fn mixed(id: Int, species: Species, span: (Day, Day), weight: Kilograms, price: Money) -> Lot {
  Lot { ..dated(id, 0, weight, price), mixed: Mix { species, first: span.0, last: span.1 } }
}

pub fn correction(id: Int, change: Kilograms) -> Correction {
  Correction { lot: LotId(id), change }
}

pub fn bill(category: Category, amount: Money) -> Expense { Expense { category, amount } }

pub fn entry(species: Species, day: Day, weight: Kilograms) -> LogEntry {
  LogEntry { day, species, weight }
}

// Sales of 5,000.00. On the usual terms, the owner gets 2,000.00, and each hand 1,500.00.
pub fn plain_trip() -> Trip {
  Trip { lots: [dated(1, 1, 1000, 5)], corrections: [], expenses: [], crew: [hand(1), hand(2)] }
}

pub fn payouts(settled: Settlement) -> List<Money> { settled.crew.map(slip => slip.payout) }
