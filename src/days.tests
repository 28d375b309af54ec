fn dated(id: Int, caught_on: Day, value: Amount) -> Sale {
  Sale { lot: LotId(id), caught_on, weight: 1, value }
}

fn listed(sales: [Sale]) -> List<(Day, Amount)> {
  in_order(catch_by_day(sales)).map(caught => (caught.day, caught.value))
}

test "each day is listed once and in order, even if its lots were worth nothing" {
  sales = [dated(1, 4, 50), dated(2, -1, 100), dated(3, 4, 7), dated(4, 2, 0)]
  expect listed(sales) == [(-1, 100), (2, 0), (4, 57)]
  expect listed([]).is_empty()
}

test "each day keeps its first lot, in the order of the lots" {
  catches = catch_by_day([dated(7, 4, 1), dated(5, 4, 1), dated(9, 1, 1), dated(3, 1, 1)])
  expect catches.map(caught => (caught.day, caught.first_lot)) == [(4, LotId(7)), (1, LotId(9))]
}
