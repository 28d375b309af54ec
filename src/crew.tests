import ./money { max_amount }
import ./problem { LotId }
import /tests/helpers { hand }

test "someone is aboard on the first and last day of each stint, and not between stints" {
  member = hand(1, [(7, 7), (2, 4)], shares: 100)
  days: List<Day> = [1, 2, 3, 4, 5, 6, 7, 8]
  expect days.filter(day => member.was_aboard(day)) == [2, 3, 4, 7]
}

test "stints may touch and come in any order" {
  check_crew([hand(1, [(5, 9), (1, 4)], shares: 100), hand(2, [], shares: 0)], [])
}

test "a mistake names its crew member" {
  ann = MemberId(1)
  expect check_crew([hand(1, []), hand(1, [], shares: 2)], []) fails :duplicate_member(ann)
  expect check_crew([hand(1, [], shares: -1)], []) fails :negative_shares(ann)
  expect check_crew([hand(1, [(2, 1)])], []) fails :bad_stints(ann)
  expect check_crew([hand(1, [(4, 6), (9, 9), (1, 4)])], []) fails :bad_stints(ann)
}

test "a lot needs someone with a share aboard" {
  catches = [CatchDayWithLot { day: 3, value: 1, first_lot: LotId(8) }]
  check_crew([hand(1, [(3, 3)])], catches)
  expect check_crew([], catches) fails :nobody_aboard(LotId(8))

  crew = [hand(1, [(1, 2)]), hand(2, [(1, 3)], shares: 0)]
  expect check_crew(crew, catches) fails :nobody_aboard(LotId(8))
}

test "a refusal passes over the entries that are right" {
  crew = [hand(1, [(3, 3)]), hand(2, []), hand(2, [])]
  expect check_crew(crew, []) fails :duplicate_member(MemberId(2))

  days: List<Day> = [3, 3, 4, 3, 4]
  catches = List.filled_by(5, i => CatchDayWithLot { day: days[i], value: 1, first_lot: LotId(i) })
  expect check_crew(crew[..2], catches) fails :nobody_aboard(LotId(2))
}

test "the minimum is for each day of each stint" {
  member = Member { ..hand(1, [(7, 7), (2, 4)], shares: 100), daily_minimum: 80.50 }
  expect member.days_aboard() == 4 and member.minimum() == 322
  expect hand(1, [], shares: 100).days_aboard() == 0
  expect hand(1, [(Day.min_value(), Day.max_value())], shares: 100).days_aboard() == 1 << 32
}

test "a minimum that's out of range is refused" {
  member = hand(1, [(1, 10)], shares: 100)
  expect Member { ..member, daily_minimum: -0.01 }.minimum() fails :negative_minimum(MemberId(1))
  expect Member { ..member, daily_minimum: max_amount.div(5, :down) }.minimum() fails :too_large
  expect Member { ..member, daily_minimum: max_amount }.minimum() fails :too_large
}
