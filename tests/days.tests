// The owner's worked examples of the days of catch, through `settle`.

import /crewshare { Agreement, Bonus, Settlement, Trip, settle }
import /src/auction { Correction, Day, Kilograms, Lot, Mix }
import /src/crew { Member, Stint }
import /src/logbook { LogEntry }
import /src/money { Amount, Money }
import /src/problem { LotId, MemberId, Species }
import /src/split { Loss }

const terms = Agreement {
  owner_percent: 40,
  recovery_percent: 100,
  skipper_bonus: Bonus { percent: 0, threshold: 0 },
  cost_rules: [],
}

const no_loss = Loss { common: 0, crew: 0 }
const cod = Species(1)
const haddock = Species(2)

fn dated(id: Int, caught_on: Day, weight: Kilograms, price_per_kg: Money) -> Lot {
  Lot { id: LotId(id), caught_on, weight, price_per_kg }
}

fn mixed(id: Int, species: Species, span: (Day, Day), weight: Kilograms, price: Money) -> Lot {
  Lot { ..dated(id, 0, weight, price), mixed: Mix { species, first: span.0, last: span.1 } }
}

fn entry(species: Species, weight: Kilograms, day: Day) -> LogEntry {
  LogEntry { day, species, weight }
}

fn hand(id: Int, first: Day, last: Day) -> Member {
  stints: List<Stint> = [Stint { first, last }]
  Member { id: MemberId(id), is_skipper: false, shares: 1, daily_minimum: 0, stints }
}

// Member 1 is aboard on days 1 to 4, and member 2 joins on day 3.
fn trip_of(lots: [Lot]) -> Trip {
  Trip { lots, corrections: [], expenses: [], crew: [hand(1, 1, 4), hand(2, 3, 4)] }
}

// A lot each of cod and haddock, which mix all four days unless they're given other spans.
fn logged_trip(cod_span: (Day, Day) = (1, 4), haddock_span: (Day, Day) = (1, 4)) -> Trip {
  Trip {
    ..trip_of([mixed(1, cod, cod_span, 1000, 4), mixed(2, haddock, haddock_span, 500, 2)]),
    logbook: [
      entry(cod, 120, 4),
      entry(haddock, 450, 3),
      entry(cod, 600, 1),
      entry(cod, 80, 4),
      entry(cod, 200, 2),
    ],
  }
}

fn Trip.also_logging(self, extra: LogEntry) -> Trip { Trip { ..self, logbook: @logbook + [extra] } }

fn Settlement.day_values(self) -> List<(Day, Amount)> {
  @days.map(caught => (caught.day, caught.value))
}

fn Settlement.payouts(self) -> List<Money> { @crew.map(slip => slip.payout) }

test "a trip with no logbook lists its days too" {
  trip = trip_of([dated(1, 4, 100, 4), dated(2, 1, 100, 5), dated(3, 4, 100, 1)])
  settled = settle(trip, terms, no_loss)
  expect settled.day_values() == [(1, 500), (4, 500)]
  expect settled.owner.payout == 400 and settled.payouts() == [450, 150]
}

test "the first lot that nobody was aboard for is named, and not the earliest" {
  trip = trip_of([dated(5, 1, 1, 1), dated(7, 9, 1, 1), dated(6, 0, 1, 1), dated(4, 9, 1, 1)])
  expect settle(trip, terms, no_loss) fails :nobody_aboard(LotId(7))
}

test "mixed lots are divided among the days by the logbook" {
  settled = settle(logged_trip(), terms, no_loss)
  expect settled.day_values() == [(1, 2400), (2, 800), (3, 1000), (4, 800)]
  expect settled.owner.payout == 2000 and settled.payouts() == [2460, 540]
  expect settled.crew.map(slip => slip.catch_aboard) == [5000, 1800]
}

test "a mixed lot is corrected like any other, and may share a day with a dated one" {
  var trip = logged_trip()
  trip.corrections.push(Correction { lot: LotId(1), change: -250 })
  trip.lots.push(dated(3, 3, 100, 10))
  settled = settle(trip, terms, no_loss)
  expect settled.day_values() == [(1, 1800), (2, 600), (3, 2000), (4, 600)]
  expect settled.owner.payout == 2000 and settled.payouts() == [2220, 780]
  expect settled.lots.map(sale => (sale.lot, sale.value))
    == [(LotId(1), 3000), (LotId(2), 1000), (LotId(3), 1000)]
}

test "each landing is divided over its own span, even if they overlap" {
  var trip = logged_trip()
  trip.lots = [mixed(1, cod, (1, 2), 800, 3), mixed(2, cod, (3, 4), 200, 8)]
  apart = settle(trip, terms, no_loss)
  expect apart.day_values() == [(1, 1800), (2, 600), (4, 1600)]
  expect apart.owner.payout == 1600 and apart.payouts() == [1920, 480]

  trip.lots[1] = mixed(2, cod, (2, 4), 200, 8)
  overlapping = settle(trip, terms, no_loss)
  expect overlapping.day_values() == [(1, 1800), (2, 1400), (4, 800)]
  expect overlapping.payouts() == [2160, 240]
}

test "lots with the same species and span are divided once" {
  var trip = trip_of([mixed(1, cod, (1, 4), 1, 0.50), mixed(2, cod, (1, 4), 1, 0.50)])
  trip.logbook = [entry(cod, 1, 1), entry(cod, 1, 2), entry(cod, 1, 3), entry(cod, 0, 4)]
  settled = settle(trip, terms, no_loss)
  expect settled.day_values() == [(1, 0.34), (2, 0.33), (3, 0.33)]
  expect settled.owner.payout == 0.40 and settled.payouts() == [0.50, 0.10]
}

test "the bonus and the minimums go by the logbook's days" {
  var trip = logged_trip()
  trip.crew[1] = Member { ..trip.crew[1], is_skipper: true, daily_minimum: 400 }
  agreement = Agreement { ..terms, skipper_bonus: Bonus { percent: 10, threshold: 3000 } }
  settled = settle(trip, agreement, no_loss)
  slip = settled.crew[1]
  expect (slip.share, slip.bonus, slip.guarantee) == (540, 72, 188)
  expect settled.payouts() == [2460, 800]
  expect settled.owner.share == 2000 and settled.owner.payout == 1740
}

test "a wider span, heavier estimates or an unused entry change no day or slip" {
  var tripled = logged_trip()
  for edit logged in tripled.logbook { logged.weight = logged.weight * 3 }

  wide = logged_trip((-2_000_000_000, 2_000_000_000))
  trip = each(wide, tripled, logged_trip().also_logging(entry(cod, 50, 5)))
  (before, after) = (settle(logged_trip(), terms, no_loss), settle(trip, terms, no_loss))
  expect after.days == before.days and after.crew == before.crew and after.owner == before.owner
}

test "each mistake in a mixed lot or the logbook has its own reason" {
  expect settle(logged_trip((4, 1)), terms, no_loss) fails :backward_span(LotId(1))
  expect settle(logged_trip(haddock_span: (1, 2)), terms, no_loss) fails :nothing_logged(LotId(2))

  negative = logged_trip().also_logging(entry(haddock, -1, 3))
  expect settle(negative, terms, no_loss) fails :negative_entry(Species(2))

  unmanned = logged_trip((1, 5)).also_logging(entry(cod, 50, 5))
  expect settle(unmanned, terms, no_loss) fails :nobody_aboard(LotId(1))
}

test "a day whose part is 0.00 still needs someone aboard" {
  trip = logged_trip(haddock_span: (1, 5)).also_logging(entry(haddock, 0.001, 5))
  expect settle(trip, terms, no_loss) fails :nobody_aboard(LotId(2))
}

test "the logbook is taken as this trip's, so another trip's entry shows in the days and the pay" {
  var trip = trip_of([mixed(1, cod, (1, 14), 1000, 5)]).also_logging(entry(cod, 1000, 12))
  trip.crew = [hand(1, 1, 14), hand(2, 11, 14)]
  own = settle(trip, terms, no_loss)
  expect own.day_values() == [(12, 5000)] and own.payouts() == [1500, 1500]

  seasons = settle(trip.also_logging(entry(cod, 1000, 1)), terms, no_loss)
  expect seasons.day_values() == [(1, 2500), (12, 2500)] and seasons.payouts() == [2250, 750]
}

test "the logbook is taken as whole, so days that are missing from it earn nothing" {
  var trip = trip_of([mixed(1, cod, (1, 4), 1000, 5)]).also_logging(entry(cod, 1, 4))
  trip.crew = [hand(1, 1, 3), hand(2, 4, 4)]
  settled = settle(trip, terms, no_loss)
  expect settled.day_values() == [(4, 5000)] and settled.payouts() == [0, 3000]
}
