// Works out what each day's catch sold for, dividing mixed lots among their days by the logbook.

part proofs/days

import ./auction { Day, Lot, Mix, Sale }
import ./logbook {
  LogEntry, entries_for, is_logbook_valid, is_tallied, is_true_of_logbook, logged_for, logged_on,
  tally,
}
import ./money { Amount, max_amount, part_down, part_up, split }
import ./problem { LotId, Problem }

// What one day's catch sold for, in both kinds of lot. In C, it's a day number and cents.
pub data CatchDay { day: Day, value: Amount }

// A CatchDay with the first lot that draws on it, for a refusal to name. The office never sees one.
pub data CatchDayWithLot { day: Day, value: Amount, first_lot: LotId }

// When a lot was caught, as far as the office knows.
type Origin = dated(Day) | mixed(Mix)

// The lots that have the same origin, added together.
data Batch { origin: Origin, value: Amount, first_lot: LotId }

fn origin_of(sale: Sale) -> Origin {
  claim match result {
    :dated(day) => sale.mixed is none and sale.caught_on == day
    :mixed(mix) => sale.mixed == mix
  }

  if sale.mixed is some(mix) { :mixed(mix) } else { :dated(sale.caught_on) }
}

// Whether a lot is dated on a day, or else has its species logged on that day of its span.
pub spec fn draws_on(day: Day, caught_on: Day, mixed: Mix?, logbook: [LogEntry]) -> Bool {
  if mixed is some(mix) { logged_on(day, mix, logbook) > 0 } else { caught_on == day }
}

// Whether the days that the lots draw on are listed once each, in order, and no other day is.
pub spec fn are_days_of(days: [CatchDay], lots: [Lot], logbook: [LogEntry]) -> Bool {
  (every i in 1..days.size { days[i - 1].day < days[i].day }) and every day: Day {
    days.any(caught => caught.day == day)
      == lots.any(lot => draws_on(day, lot.caught_on, lot.mixed, logbook))
  }
}

// Whether a lot is dated, or else has a span that runs forward and has some weight logged.
pub spec fn has_days(mixed: Mix?, logbook: [LogEntry]) -> Bool {
  if mixed is some(mix) { mix.first <= mix.last and logged_for(mix, logbook) > 0 } else { true }
}

// Whether a problem is one that a mixed lot really has.
pub spec fn is_true_of_mix(problem: Problem, lot: LotId, mixed: Mix?, logbook: [LogEntry]) -> Bool {
  mixed is some(mix) and match problem {
    :backward_span(id) => id == lot and mix.first > mix.last
    :nothing_logged(id) => id == lot and mix.first <= mix.last and logged_for(mix, logbook) == 0
    else => false
  }
}

// Whether `value` is what a day's catch sold for. The lots of each origin are added together, and
// divided once among their days by weight. Each of those divisions may be rounded either way, so
// this leaves open only which days get a mixed lot's odd cents.
pub spec fn is_value_of(day: Day, value: Int, sales: [Sale], logbook: [LogEntry]) -> Bool {
  origins_of(sales).sum(origin => least_part(day, origin, value_from(origin, sales), logbook))
    <= value
    <= origins_of(sales).sum(origin => most_part(day, origin, value_from(origin, sales), logbook))
}

spec fn least_part(day: Day, origin: Origin, value: Int, logbook: [LogEntry]) -> Int {
  match origin {
    :dated(caught_on) => if caught_on == day { value } else { 0 }
    :mixed(mix) => part_down(value, logged_on(day, mix, logbook), logged_for(mix, logbook))
  }
}

spec fn most_part(day: Day, origin: Origin, value: Int, logbook: [LogEntry]) -> Int {
  match origin {
    :dated(caught_on) => if caught_on == day { value } else { 0 }
    :mixed(mix) => part_up(value, logged_on(day, mix, logbook), logged_for(mix, logbook))
  }
}

// The lots' origins, each once.
spec fn origins_of(sales: [Sale]) -> [Origin] {
  sale = sales.last() else return []
  earlier = origins_of(sales[..sales.size - 1])
  if earlier.has(origin_of(sale)) { earlier } else { earlier + [origin_of(sale)] }
}

spec fn value_from(origin: Origin, sales: [Sale]) -> Int {
  sales.sum(sale => if origin_of(sale) == origin { sale.value.units } else { 0 })
}

spec fn is_day_of(day: Day, origin: Origin, logbook: [LogEntry]) -> Bool {
  match origin {
    :dated(caught_on) => caught_on == day
    :mixed(mix) => logged_on(day, mix, logbook) > 0
  }
}

spec fn mix_of(origin: Origin) -> Mix? {
  if origin is :mixed(mix) { mix } else { none }
}

spec fn value_on(day: Day, parts: [CatchDay]) -> Int {
  parts.sum(part => if part.day == day { part.value.units } else { 0 })
}

spec fn value_so_far(day: Day, catches: Map<Day, CatchDayWithLot>) -> Int {
  if catches.get(day) is some(caught) { caught.value.units } else { 0 }
}

// Returns each day of catch once, in the order of their first lots.
pub fn catch_by_day(sales: [Sale], logbook: [LogEntry]) -> List<CatchDayWithLot> {
  proved require sales.sum(sale => sale.value) <= max_amount
  claim succeeds
    == (is_logbook_valid(logbook) and every sale in sales { has_days(sale.mixed, logbook) })
  claim if fails problem {
    is_true_of_logbook(problem, logbook)
      or sales.any(sale => is_true_of_mix(problem, sale.lot, sale.mixed, logbook))
      or problem is :too_large
  }

  claim if succeeds {
    result.sum(caught => caught.value) == sales.sum(sale => sale.value)
  }

  claim if succeeds {
    every i, caught in result {
      every j in 0..i { result[j].day != caught.day }
    }
  }

  claim if succeeds {
    every caught in result { is_value_of(caught.day, caught.value.units, sales, logbook) }
  }

  claim if succeeds {
    every caught in result {
      any sale in sales {
        sale.lot == caught.first_lot and draws_on(caught.day, sale.caught_on, sale.mixed, logbook)
      }
    }
  }

  claim if succeeds {
    every sale in sales {
      every day: Day {
        if draws_on(day, sale.caught_on, sale.mixed, logbook) {
          any caught in result { caught.day == day }
        }
      }
    }
  }

  totals = tally(logbook)
  batches = batches_of(sales)
  var catches = Map<Day, CatchDayWithLot>()
  for at, batch in batches {
    invariant every done in batches[..at] { has_days(mix_of(done.origin), logbook) }
    invariant catches.values().sum(caught => caught.value) == batches[..at].sum(done => done.value)
    invariant every day, caught in catches { caught.day == day }
    invariant every day, caught in catches {
      any done in batches {
        done.first_lot == caught.first_lot and is_day_of(day, done.origin, logbook)
      }
    }

    invariant every done in batches[..at] {
      every day: Day {
        if is_day_of(day, done.origin, logbook) { catches.has(day) }
      }
    }

    invariant every day: Day {
      batches[..at].sum(done => least_part(day, done.origin, done.value.units, logbook))
        <= value_so_far(day, catches)
    }

    invariant every day: Day {
      value_so_far(day, catches)
        <= batches[..at].sum(done => most_part(day, done.origin, done.value.units, logbook))
    }

    parts = divide(batch, totals)
    prove every day: Day {
      is_day_of(day, batch.origin, totals) == is_day_of(day, batch.origin, logbook)
    }

    prove every day: Day {
      least_part(day, batch.origin, batch.value.units, logbook)
        <= value_on(day, parts)
        <= most_part(day, batch.origin, batch.value.units, logbook)
    }

    add_parts(edit catches, parts, batch.first_lot)
  }

  prove every day: Day {
    batches.sum(done => least_part(day, done.origin, done.value.units, logbook))
      == origins_of(sales)
        .sum(origin => least_part(day, origin, value_from(origin, sales), logbook))
  }

  prove every day: Day {
    batches.sum(done => most_part(day, done.origin, done.value.units, logbook))
      == origins_of(sales).sum(origin => most_part(day, origin, value_from(origin, sales), logbook))
  }

  catches.values()
}

// Dividing each lot by itself would give the same days an odd cent again and again.
fn batches_of(sales: [Sale]) -> List<Batch> {
  proved require sales.sum(sale => sale.value) <= max_amount
  claim result.map(batch => batch.origin) == origins_of(sales)
  claim result.sum(batch => batch.value) == sales.sum(sale => sale.value)
  claim every batch in result { batch.value.units == value_from(batch.origin, sales) }
  claim every sale in sales {
    any batch in result { batch.origin == origin_of(sale) }
  }

  claim every batch in result {
    any sale in sales {
      sale.lot == batch.first_lot and origin_of(sale) == batch.origin
    }
  }

  var batches = Map<Origin, Batch>()
  for at, sale in sales {
    invariant batches.keys() == origins_of(sales[..at])
    invariant batches.values().sum(batch => batch.value) == sales[..at].sum(done => done.value)
    invariant every origin, batch in batches { batch.origin == origin }
    invariant every origin: Origin {
      value_from(origin, sales[..at])
        == if batches.get(origin) is some(batch) { batch.value.units } else { 0 }
    }

    invariant every done in sales[..at] { batches.has(origin_of(done)) }
    invariant every origin, batch in batches {
      any done in sales { done.lot == batch.first_lot and origin_of(done) == origin }
    }

    blank = Batch { origin: origin_of(sale), value: 0, first_lot: sale.lot }
    batches.get_or_insert(blank.origin, blank).value += sale.value
  }

  batches.values()
}

// Returns a part for each day that a batch draws on, even if that part is 0.
fn divide(batch: Batch, totals: [LogEntry]) -> List<CatchDay> {
  proved require is_tallied(totals)
  claim succeeds == has_days(mix_of(batch.origin), totals)
  claim if fails problem {
    is_true_of_mix(problem, batch.first_lot, mix_of(batch.origin), totals)
  }

  // Every cent goes to a day in the span on which the species was logged.
  claim if succeeds { result.sum(part => part.value) == batch.value }
  claim if succeeds {
    every day: Day {
      result.any(part => part.day == day) == is_day_of(day, batch.origin, totals)
    }
  }

  claim if succeeds {
    every day: Day {
      least_part(day, batch.origin, batch.value.units, totals)
        <= value_on(day, result)
        <= most_part(day, batch.origin, batch.value.units, totals)
    }
  }

  match batch.origin {
    :dated(day) => [CatchDay { day, value: batch.value }]
    :mixed(mix) => {
      if mix.first > mix.last { fail Problem.backward_span(batch.first_lot) }

      entries = entries_for(mix, totals)
      if entries.is_empty() { fail Problem.nothing_logged(batch.first_lot) }

      values = split(batch.value, entries.map(entry => entry.weight.units))
      parts = List.filled_by(entries.size, i => CatchDay { day: entries[i].day, value: values[i] })
      spec (value, whole) = (batch.value.units, logged_for(mix, totals))
      prove every day: Day {
        part_down(value, logged_on(day, mix, totals), whole)
          <= value_on(day, parts)
          <= part_up(value, logged_on(day, mix, totals), whole)
      } by {
        fair_for_each_day(day, parts, entries, value, whole)
      }

      parts
    }
  }
}

fn add_parts(edit catches: Map<Day, CatchDayWithLot>, parts: [CatchDay], lot: LotId) {
  proved require catches.values().sum(caught => caught.value) + parts.sum(part => part.value)
    <= max_amount
  claim catches.values().sum(caught => caught.value)
    == (old catches).values().sum(caught => caught.value) + parts.sum(part => part.value)
  claim every day: Day {
    value_so_far(day, catches) == value_so_far(day, old catches) + value_on(day, parts)
  }

  claim every day: Day {
    catches.has(day) == ((old catches).has(day) or parts.any(part => part.day == day))
  }

  claim every day, caught in catches {
    if (old catches).get(day) is some(before) {
      caught.day == before.day and caught.first_lot == before.first_lot
    } else {
      caught.day == day and caught.first_lot == lot
    }
  }

  for at, part in parts {
    invariant catches.values().sum(caught => caught.value)
      == (old catches).values().sum(caught => caught.value) + parts[..at].sum(done => done.value)
    invariant every day: Day {
      value_so_far(day, catches) == value_so_far(day, old catches) + value_on(day, parts[..at])
    }

    invariant every day: Day {
      catches.has(day) == ((old catches).has(day) or parts[..at].any(done => done.day == day))
    }

    prove value_so_far(part.day, catches) <= catches.values().sum(caught => caught.value.units)
    prove parts[..at].sum(done => done.value) + part.value <= parts.sum(done => done.value)
    blank = CatchDayWithLot { day: part.day, value: 0, first_lot: lot }
    catches.get_or_insert(part.day, blank).value += part.value
  }
}

pub fn in_order(catches: [CatchDayWithLot]) -> List<CatchDay> {
  proved require every i, caught in catches {
    every j in 0..i { catches[j].day != caught.day }
  }

  claim every i in 1..result.size { result[i - 1].day < result[i].day }
  claim result.sum(listed => listed.value) == catches.sum(caught => caught.value)
  claim every listed in result {
    any caught in catches { caught.day == listed.day and caught.value == listed.value }
  }

  claim every caught in catches {
    any listed in result { caught.day == listed.day }
  }

  catches
    .map(caught => CatchDay { day: caught.day, value: caught.value })
    .sorted_by(caught => caught.day)
}
