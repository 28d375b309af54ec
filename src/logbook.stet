// What the boat's logbook says was caught on each day.

import ./auction { Day, Kilograms, Mix }
import ./problem { Problem, Species }

// An estimate of one species' catch on one day. In C, it's a day number and grams.
pub data LogEntry { day: Day, species: Species, weight: Kilograms }

// The limit on all of a logbook's entries together.
const max_logged: Kilograms = 1_000_000_000_000_000

// Returns one entry for each species and day that has any weight, in order of species and then day.
pub fn tally(logbook: [LogEntry]) -> List<LogEntry> {
  if logbook.first_where(entry => entry.weight < 0) is some(negative) {
    fail Problem.negative_entry(negative.species)
  }

  if logbook.sum(entry => i128(entry.weight.units)) > max_logged.units { fail Problem.too_large }

  var totals = List<LogEntry>()
  for entry in logbook.sorted_by(entry => (entry.species, entry.day)) {
    if totals.last() is some(last) and last.species == entry.species and last.day == entry.day {
      totals[totals.size - 1].weight += entry.weight
    } else if entry.weight > 0 {
      totals.push(entry)
    }
  }

  totals
}

// Finds a species' days within a span, among the entries that `tally` returned. It searches, since
// a span may have billions of days, and a trip may have many spans.
pub fn entries_for(mix: Mix, totals: [LogEntry]) -> [LogEntry] {
  start = totals.partition_point(entry => (entry.species, entry.day) < (mix.species, mix.first))
  rest = totals[start..]
  rest[..rest.partition_point(entry => (entry.species, entry.day) <= (mix.species, mix.last))]
}
