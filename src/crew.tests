import /tests/helpers { hand }

test "someone is aboard on the first and last day of each stint, and not between stints" {
  member = hand(1, [(7, 7), (2, 4)], shares: 100)
  days: List<Day> = [1, 2, 3, 4, 5, 6, 7, 8]
  expect days.filter(day => member.was_aboard(day)) == [2, 3, 4, 7]
}

test "the minimum is for each day of each stint" {
  member = Member { ..hand(1, [(7, 7), (2, 4)], shares: 100), daily_minimum: 80.50 }
  expect member.days_aboard() == 4 and member.minimum() == 322
  expect hand(1, [], shares: 100).days_aboard() == 0
  expect hand(1, [(Day.min_value(), Day.max_value())], shares: 100).days_aboard() == 1 << 32
}
