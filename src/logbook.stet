// What the boat's logbook says was caught on each day.

import ./auction { Day, Kilograms, Mix }
import ./problem { Problem, Species }

// An estimate of one species' catch on one day. In C, it's a day number and grams.
pub data LogEntry { day: Day, species: Species, weight: Kilograms }

// The limit on all of a logbook's entries together.
const max_logged: Kilograms = 1_000_000_000_000_000

// The limit is written out, as NOTES.md gives it in grams. If this used `max_logged`, a slip in
// that constant would change the claims along with the code, and they'd still be proved.
pub spec fn is_logbook_valid(logbook: [LogEntry]) -> Bool {
  (every entry in logbook { entry.weight >= 0 })
    and logbook.sum(entry => entry.weight.units) <= 1_000_000_000_000_000_000
}

// Whether a problem names a species that really has a negative entry.
pub spec fn is_true_of_logbook(problem: Problem, logbook: [LogEntry]) -> Bool {
  problem is :negative_entry(species)
    and logbook.any(entry => entry.species == species and entry.weight < 0)
}

// The grams of a mixed lot's species that were logged in its span.
pub spec fn logged_for(mix: Mix, logbook: [LogEntry]) -> Int {
  logbook.sum(entry => if covers(mix, entry) { entry.weight.units } else { 0 })
}

// Those of them that were logged on one day.
pub spec fn logged_on(day: Day, mix: Mix, logbook: [LogEntry]) -> Int {
  logbook.sum(entry => if entry.day == day and covers(mix, entry) { entry.weight.units } else { 0 })
}

spec fn covers(mix: Mix, entry: LogEntry) -> Bool {
  entry.species == mix.species and mix.first <= entry.day <= mix.last
}

// Whether each entry has some weight, and they're in order with no species' day listed twice.
pub spec fn is_tallied(totals: [LogEntry]) -> Bool {
  every i, entry in totals {
    entry.weight > 0 and every j in 0..i {
      (totals[j].species, totals[j].day) < (entry.species, entry.day)
    }
  }
}

// Returns one entry for each species and day that has any weight, in order of species and then day.
pub fn tally(logbook: [LogEntry]) -> List<LogEntry> {
  claim succeeds == is_logbook_valid(logbook)
  claim if fails problem {
    is_true_of_logbook(problem, logbook) or problem is :too_large
  }

  claim if succeeds { is_tallied(result) }
  claim if succeeds {
    every mix: Mix { logged_for(mix, result) == logged_for(mix, logbook) }
  }

  claim if succeeds {
    every mix: Mix {
      every day: Day { logged_on(day, mix, result) == logged_on(day, mix, logbook) }
    }
  }

  if logbook.first_where(entry => entry.weight < 0) is some(negative) {
    fail Problem.negative_entry(negative.species)
  }

  if logbook.sum(entry => i128(entry.weight.units)) > max_logged.units { fail Problem.too_large }

  var totals = List<LogEntry>()
  in_order = logbook.sorted_by(entry => (entry.species, entry.day))
  for at, entry in in_order {
    // The totals stay in order, since none of them comes after an entry that's still to be added.
    invariant is_tallied(totals)
    invariant every total in totals {
      every i in at..in_order.size {
        (total.species, total.day) <= (in_order[i].species, in_order[i].day)
      }
    }

    invariant totals.sum(total => total.weight.units)
      == in_order[..at].sum(done => done.weight.units)
    invariant every mix: Mix { logged_for(mix, totals) == logged_for(mix, in_order[..at]) }
    invariant every mix: Mix {
      every day: Day {
        logged_on(day, mix, totals) == logged_on(day, mix, in_order[..at])
      }
    }

    if totals.last() is some(last) and last.species == entry.species and last.day == entry.day {
      totals[totals.size - 1].weight += entry.weight
    } else if entry.weight > 0 {
      totals.push(entry)
    }
  }

  totals
}

// Finds a species' days within a span, among the entries that `tally` returned. It searches, since
// a span may have billions of days, and a trip may have many spans.
pub fn entries_for(mix: Mix, totals: [LogEntry]) -> [LogEntry] {
  proved require is_tallied(totals)
  claim every i, entry in result {
    entry.weight > 0 and every j in 0..i { result[j].day < entry.day }
  }

  claim result.sum(entry => entry.weight.units) == logged_for(mix, totals)
  claim every day: Day {
    result.sum(entry => if entry.day == day { entry.weight.units } else { 0 })
      == logged_on(day, mix, totals)
  }

  start = totals.partition_point(entry => (entry.species, entry.day) < (mix.species, mix.first))
  rest = totals[start..]
  size = rest.partition_point(entry => (entry.species, entry.day) <= (mix.species, mix.last))
  prove every entry in totals[..start] { not covers(mix, entry) }
  prove every entry in rest[..size] { covers(mix, entry) }
  prove every entry in rest[size..] { not covers(mix, entry) }
  prove totals == totals[..start] + rest[..size] + rest[size..]
  rest[..size]
}
