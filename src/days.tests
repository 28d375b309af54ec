import ./auction { Kilograms }
import /tests/helpers { cod, entry }

fn dated_sale(id: Int, caught_on: Day, value: Amount) -> Sale {
  Sale { lot: LotId(id), caught_on, weight: 1, value }
}

fn mixed_sale(id: Int, first: Day, last: Day, value: Amount) -> Sale {
  Sale { ..dated_sale(id, 99, value), mixed: Mix { species: cod, first, last } }
}

// The weights of one species, from day 1 on.
fn logbook_of(weights: [Kilograms]) -> List<LogEntry> {
  List.filled_by(weights.size, i => entry(cod, Day(i + 1), weights[i]))
}

fn listed(sales: [Sale], weights: [Kilograms] = []) -> List<(Day, Amount)> {
  in_order(catch_by_day(sales, logbook_of(weights))).map(caught => (caught.day, caught.value))
}

test "each day is listed once and in order, even if its lots were worth nothing" {
  sales = [dated_sale(1, 4, 50), dated_sale(2, -1, 100), dated_sale(3, 4, 7), dated_sale(4, 2, 0)]
  expect listed(sales) == [(-1, 100), (2, 0), (4, 57)]
  expect listed([]).is_empty()
}

test "each day keeps its first lot, in the order of the lots" {
  catches = catch_by_day(
    [dated_sale(7, 4, 1), dated_sale(5, 4, 1), dated_sale(9, 1, 1), dated_sale(3, 1, 1)],
    [],
  )
  expect catches.map(caught => (caught.day, caught.first_lot)) == [(4, LotId(7)), (1, LotId(9))]
}

test "an odd cent goes to the day that lost the most, and on a tie to the earlier" {
  expect listed([mixed_sale(1, 1, 3, 0.10)], [4, 1, 2]) == [(1, 0.06), (2, 0.01), (3, 0.03)]
  expect listed([mixed_sale(1, 1, 3, 0.02)], [1, 1, 1]) == [(1, 0.01), (2, 0.01), (3, 0)]
}

test "different spans are divided separately, even if they cover the same entries" {
  expect listed([mixed_sale(1, 1, 2, 0.01), mixed_sale(2, 1, 2, 0.01)], [1, 1])
    == [(1, 0.01), (2, 0.01)]
  expect listed([mixed_sale(1, 1, 2, 0.01), mixed_sale(2, 0, 2, 0.01)], [1, 1])
    == [(1, 0.02), (2, 0)]
}

test "a lot that's worth nothing still needs some weight logged" {
  expect listed([mixed_sale(1, 2, 2, 0)], [5, 1]) == [(2, 0)]
  expect listed([mixed_sale(1, 2, 2, 0)], [5, 0]) fails :nothing_logged(LotId(1))
  expect listed([dated_sale(1, 1, 5), mixed_sale(2, 1, 1, 0)]) fails :nothing_logged(LotId(2))
}

test "the largest value and weights don't overflow" {
  heavy = Kilograms.units(999_999_999_999_999_999)
  expect listed([mixed_sale(1, 1, 2, max_amount)], [heavy, 0.001])
    == [(1, max_amount - 0.01), (2, 0.01)]
}
