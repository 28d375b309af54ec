// The owner's worked examples of the days of catch, through `settle`.

import /crewshare { Settlement, Trip, settle }
import /src/auction { Day, Lot }
import /src/crew { Member }
import /src/logbook { LogEntry }
import /src/money { Amount }
import /src/problem { LotId, Species }
import ./helpers {
  cod, correction, dated, entry, haddock, hand, mixed, no_loss, payouts, usual, with_bonus,
}

// Member 1 is aboard on days 1 to 4, and member 2 joins on day 3.
fn trip_of(lots: [Lot]) -> Trip {
  Trip { lots, corrections: [], expenses: [], crew: [hand(1, [(1, 4)]), hand(2, [(3, 4)])] }
}

// A lot each of cod and haddock, which mix all four days unless they're given other spans.
fn logged_trip(cod_span: (Day, Day) = (1, 4), haddock_span: (Day, Day) = (1, 4)) -> Trip {
  Trip {
    ..trip_of([mixed(1, cod, cod_span, 1000, 4), mixed(2, haddock, haddock_span, 500, 2)]),
    logbook: [
      entry(cod, 4, 120),
      entry(haddock, 3, 450),
      entry(cod, 1, 600),
      entry(cod, 4, 80),
      entry(cod, 2, 200),
    ],
  }
}

fn Trip.also_logging(self, extra: LogEntry) -> Trip { Trip { ..self, logbook: @logbook + [extra] } }

fn Settlement.day_values(self) -> List<(Day, Amount)> {
  @days.map(caught => (caught.day, caught.value))
}

test "a trip with no logbook lists its days too" {
  trip = trip_of([dated(1, 4, 100, 4), dated(2, 1, 100, 5), dated(3, 4, 100, 1)])
  settled = settle(trip, usual, no_loss)
  expect settled.day_values() == [(1, 500), (4, 500)]
  expect settled.owner.payout == 400 and payouts(settled) == [450, 150]
}

test "the first lot that nobody was aboard for is named, and not the earliest" {
  trip = trip_of([dated(5, 1, 1, 1), dated(7, 9, 1, 1), dated(6, 0, 1, 1), dated(4, 9, 1, 1)])
  expect settle(trip, usual, no_loss) fails :nobody_aboard(LotId(7))
}

test "mixed lots are divided among the days by the logbook" {
  settled = settle(logged_trip(), usual, no_loss)
  expect settled.day_values() == [(1, 2400), (2, 800), (3, 1000), (4, 800)]
  expect settled.owner.payout == 2000 and payouts(settled) == [2460, 540]
  expect settled.crew.map(slip => slip.catch_aboard) == [5000, 1800]
}

test "a mixed lot is corrected like any other, and may share a day with a dated one" {
  var trip = logged_trip()
  trip.corrections.push(correction(1, -250))
  trip.lots.push(dated(3, 3, 100, 10))
  settled = settle(trip, usual, no_loss)
  expect settled.day_values() == [(1, 1800), (2, 600), (3, 2000), (4, 600)]
  expect settled.owner.payout == 2000 and payouts(settled) == [2220, 780]
  expect settled.lots.map(sale => (sale.lot, sale.value))
    == [(LotId(1), 3000), (LotId(2), 1000), (LotId(3), 1000)]
}

test "each landing is divided over its own span, even if they overlap" {
  var trip = logged_trip()
  trip.lots = [mixed(1, cod, (1, 2), 800, 3), mixed(2, cod, (3, 4), 200, 8)]
  apart = settle(trip, usual, no_loss)
  expect apart.day_values() == [(1, 1800), (2, 600), (4, 1600)]
  expect apart.owner.payout == 1600 and payouts(apart) == [1920, 480]

  trip.lots[1] = mixed(2, cod, (2, 4), 200, 8)
  overlapping = settle(trip, usual, no_loss)
  expect overlapping.day_values() == [(1, 1800), (2, 1400), (4, 800)]
  expect payouts(overlapping) == [2160, 240]
}

test "lots with the same species and span are divided once" {
  var trip = trip_of([mixed(1, cod, (1, 4), 1, 0.50), mixed(2, cod, (1, 4), 1, 0.50)])
  trip.logbook = [entry(cod, 1, 1), entry(cod, 2, 1), entry(cod, 3, 1), entry(cod, 4, 0)]
  settled = settle(trip, usual, no_loss)
  expect settled.day_values() == [(1, 0.34), (2, 0.33), (3, 0.33)]
  expect settled.owner.payout == 0.40 and payouts(settled) == [0.50, 0.10]
}

test "the bonus and the minimums go by the logbook's days" {
  var trip = logged_trip()
  trip.crew[1] = Member { ..trip.crew[1], is_skipper: true, daily_minimum: 400 }
  settled = settle(trip, with_bonus(10, 3000), no_loss)
  slip = settled.crew[1]
  expect (slip.share, slip.bonus, slip.guarantee) == (540, 72, 188)
  expect payouts(settled) == [2460, 800]
  expect settled.owner.share == 2000 and settled.owner.payout == 1740
}

test "a wider span, heavier estimates or an unused entry change no day or slip" {
  var tripled = logged_trip()
  for edit logged in tripled.logbook { logged.weight = logged.weight * 3 }

  wide = logged_trip((-2_000_000_000, 2_000_000_000))
  trip = each(wide, tripled, logged_trip().also_logging(entry(cod, 5, 50)))
  (before, after) = (settle(logged_trip(), usual, no_loss), settle(trip, usual, no_loss))
  expect after.days == before.days and after.crew == before.crew and after.owner == before.owner
}

test "each mistake in a mixed lot or the logbook has its own reason" {
  expect settle(logged_trip((4, 1)), usual, no_loss) fails :backward_span(LotId(1))
  expect settle(logged_trip(haddock_span: (1, 2)), usual, no_loss) fails :nothing_logged(LotId(2))

  negative = logged_trip().also_logging(entry(haddock, 3, -1))
  expect settle(negative, usual, no_loss) fails :negative_entry(Species(2))

  unmanned = logged_trip((1, 5)).also_logging(entry(cod, 5, 50))
  expect settle(unmanned, usual, no_loss) fails :nobody_aboard(LotId(1))
}

test "a day whose part is 0.00 still needs someone aboard" {
  trip = logged_trip(haddock_span: (1, 5)).also_logging(entry(haddock, 5, 0.001))
  expect settle(trip, usual, no_loss) fails :nobody_aboard(LotId(2))
}

test "the logbook is taken as this trip's, so another trip's entry shows in the days and the pay" {
  var trip = trip_of([mixed(1, cod, (1, 14), 1000, 5)]).also_logging(entry(cod, 12, 1000))
  trip.crew = [hand(1, [(1, 14)]), hand(2, [(11, 14)])]
  own = settle(trip, usual, no_loss)
  expect own.day_values() == [(12, 5000)] and payouts(own) == [1500, 1500]

  seasons = settle(trip.also_logging(entry(cod, 1, 1000)), usual, no_loss)
  expect seasons.day_values() == [(1, 2500), (12, 2500)] and payouts(seasons) == [2250, 750]
}

test "the logbook is taken as whole, so days that are missing from it earn nothing" {
  var trip = trip_of([mixed(1, cod, (1, 4), 1000, 5)]).also_logging(entry(cod, 4, 1))
  trip.crew = [hand(1, [(1, 3)]), hand(2, [(4, 4)])]
  settled = settle(trip, usual, no_loss)
  expect settled.day_values() == [(4, 5000)] and payouts(settled) == [0, 3000]
}
