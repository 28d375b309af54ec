// Works out what each day's catch sold for, dividing mixed lots among their days by the logbook.

import ./auction { Day, Mix, Sale }
import ./logbook { LogEntry, entries_for, tally }
import ./money { Amount, max_amount, split }
import ./problem { LotId, Problem }

// What one day's catch sold for, in both kinds of lot. In C, it's a day number and cents.
pub data CatchDay { day: Day, value: Amount }

// A day's catch, with the first lot that draws on it, for a refusal to name.
pub data Catch { day: Day, value: Amount, first_lot: LotId }

// When a lot was caught, as far as the office knows.
type Origin = dated(Day) | mixed(Mix)

// The lots that have the same origin, added together.
data Batch { value: Amount, first_lot: LotId }

fn origin_of(sale: Sale) -> Origin {
  if sale.mixed is some(mix) { :mixed(mix) } else { :dated(sale.caught_on) }
}

// Returns each day of catch once, in the order of their first lots.
pub fn catch_by_day(sales: [Sale], logbook: [LogEntry]) -> List<Catch> {
  proved require sales.sum(sale => sale.value) <= max_amount

  totals = tally(logbook)
  var catches = Map<Day, Catch>()
  for origin, batch in batches_of(sales) {
    for part in divide(batch, origin, totals) {
      blank = Catch { day: part.day, value: 0, first_lot: batch.first_lot }
      catches.get_or_insert(part.day, blank).value += part.value
    }
  }

  catches.values()
}

// Dividing each lot by itself would give the same days an odd cent again and again.
fn batches_of(sales: [Sale]) -> Map<Origin, Batch> {
  proved require sales.sum(sale => sale.value) <= max_amount

  var batches = Map<Origin, Batch>()
  for sale in sales {
    blank = Batch { value: 0, first_lot: sale.lot }
    batches.get_or_insert(origin_of(sale), blank).value += sale.value
  }

  batches
}

// Returns a part for each day that a batch draws on, even if that part is 0.
fn divide(batch: Batch, origin: Origin, totals: [LogEntry]) -> List<CatchDay> {
  match origin {
    :dated(day) => [CatchDay { day, value: batch.value }]
    :mixed(mix) => {
      if mix.first > mix.last { fail Problem.backward_span(batch.first_lot) }

      entries = entries_for(mix, totals)
      if entries.is_empty() { fail Problem.nothing_logged(batch.first_lot) }

      parts = split(batch.value, entries.map(entry => entry.weight.units))
      List.filled_by(entries.size, i => CatchDay { day: entries[i].day, value: parts[i] })
    }
  }
}

pub fn in_order(catches: [Catch]) -> List<CatchDay> {
  catches
    .map(caught => CatchDay { day: caught.day, value: caught.value })
    .sorted_by(caught => caught.day)
}
