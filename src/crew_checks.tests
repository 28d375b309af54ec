import ./auction { Day }
import ./money { Money }
import ./problem { LotId }
import /tests/helpers { hand }

test "stints may touch and come in any order" {
  check_crew_list([hand(1, [(5, 9), (1, 4)], shares: 100), hand(2, [], shares: 0)])
}

test "a mistake names its crew member" {
  ann = MemberId(1)
  expect check_crew_list([hand(1, []), hand(1, [], shares: 2)]) fails :duplicate_member(ann)
  expect check_crew_list([hand(1, [], shares: -1)]) fails :negative_shares(ann)
  expect check_crew_list([hand(1, [(2, 1)])]) fails :bad_stints(ann)
  expect check_crew_list([hand(1, [(4, 6), (9, 9), (1, 4)])]) fails :bad_stints(ann)
}

test "a lot needs someone with a share aboard" {
  catches = [CatchDayWithLot { day: 3, value: 1, first_lot: LotId(8) }]
  check_someone_aboard([hand(1, [(3, 3)])], catches)
  expect check_someone_aboard([], catches) fails :nobody_aboard(LotId(8))

  crew = [hand(1, [(1, 2)]), hand(2, [(1, 3)], shares: 0)]
  expect check_someone_aboard(crew, catches) fails :nobody_aboard(LotId(8))
}

test "a refusal passes over the entries that are right" {
  crew = [hand(1, [(3, 3)]), hand(2, []), hand(2, [])]
  expect check_crew_list(crew) fails :duplicate_member(MemberId(2))

  days: List<Day> = [3, 3, 4, 3, 4]
  catches = List.filled_by(5, i => CatchDayWithLot { day: days[i], value: 1, first_lot: LotId(i) })
  expect check_someone_aboard(crew[..2], catches) fails :nobody_aboard(LotId(2))
}

fn guaranteed(daily_minimum: Money) -> List<Member> {
  [Member { ..hand(1, [(1, 10)], shares: 100), daily_minimum }]
}

test "a minimum that's out of range is refused" {
  expect check_minimums(guaranteed(-0.01)) fails :negative_minimum(MemberId(1))
  expect check_minimums(guaranteed(max_amount.div(5, :down))) fails :too_large
  expect check_minimums(guaranteed(max_amount)) fails :too_large
  check_minimums(guaranteed(max_amount.div(10, :down)))
}
