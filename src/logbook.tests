import /tests/helpers { cod, entry, haddock }

test "entries for the same day and species add up, in any order" {
  logbook = [entry(cod, 4, 120), entry(haddock, 4, 450), entry(cod, -1, 600), entry(cod, 4, 80.5)]
  expect tally(logbook) == [entry(cod, -1, 600), entry(cod, 4, 200.5), entry(haddock, 4, 450)]
}

test "a day with no weight is left out" {
  logbook = [entry(cod, 1, 0), entry(cod, 2, 0), entry(cod, 2, 5), entry(cod, 2, 0)]
  expect tally(logbook) == [entry(cod, 2, 5)]
}

test "a negative entry names its species, even if others make up for it" {
  logbook = [entry(cod, 1, each(5, max_logged)), entry(haddock, 1, 5), entry(haddock, 1, -0.001)]
  expect tally(logbook) fails :negative_entry(Species(2))
}

test "a logbook may weigh 10^18 grams in all, and no more" {
  half = Kilograms.units(500_000_000_000_000_000)
  heaviest = Kilograms.units(Int.max_value())
  expect tally([entry(cod, 1, half), entry(cod, 1, half)]) == [entry(cod, 1, half + half)]
  expect tally([entry(cod, 1, half), entry(haddock, 2, half + 0.001)]) fails :too_large
  expect tally(List.filled(3, entry(cod, 1, heaviest))) fails :too_large
}

test "a span includes both its ends, and only its own species" {
  totals =
    tally([1, 2, 4, 5].flat_map(day => [entry(cod, Day(day), 1), entry(haddock, Day(day), 2)]))
  expect entries_for(Mix { species: cod, first: 2, last: 4 }, totals) == totals[1..3]
  expect entries_for(Mix { species: cod, first: 3, last: 3 }, totals).is_empty()

  (first, last) = (Day.min_value(), Day.max_value())
  expect entries_for(Mix { species: cod, first, last }, totals) == totals[..4]
  expect entries_for(Mix { species: haddock, first, last }, totals) == totals[4..]
}
