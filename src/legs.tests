import ./auction { Day }
import ./days { CatchDayWithLot, in_order }
import ./problem { LotId }
import /tests/helpers { hand }

fn sold(day: Day, value: Amount) -> CatchDayWithLot {
  CatchDayWithLot { day, value, first_lot: LotId(0) }
}

fn legs_for(catches: [CatchDayWithLot], crew: [Member]) -> List<Leg> {
  legs_of(in_order(catches), crew)
}

test "a new leg begins when the crew changes, in whatever order the lots were sold" {
  crew = [hand(1, [(1, 4)]), hand(2, [(3, 4)])]
  legs = legs_for([sold(4, 50), sold(1, 100), sold(3, 7), sold(2, 20)], crew)
  expect legs
    == [Leg { aboard: [true, false], value: 120 }, Leg { aboard: [true, true], value: 57 }]
  expect catch_aboard(legs, 0) == 177 and catch_aboard(legs, 1) == 57
}

test "a late joiner shares only in the later catch" {
  crew = [hand(1, [(1, 2)]), hand(2, [(1, 2)]), hand(3, [(2, 2)])]
  legs = legs_for([sold(1, 3000), sold(2, 1000)], crew)
  expect share_out(2000, legs, [2, 1, 1]) == [1250, 625, 125]
}

test "someone who missed every catch gets nothing, not even an odd cent" {
  crew = [hand(1, [(2, 2)]), hand(2, [(1, 2)]), hand(3, [(1, 2)]), hand(4, [(1, 2)])]
  legs = legs_for([sold(1, 1)], crew)
  expect share_out(1, legs, [1, 1, 1, 1]) == [0, 0.34, 0.33, 0.33]
}

test "odd cents don't pile up over many lots" {
  crew = [hand(1, [(0, 299)]), hand(2, [(0, 299)])]
  legs = legs_for(List.filled_by(300, day => sold(Day(day), 0.01)), crew)
  expect share_out(3, legs, [1, 1]) == [1.50, 1.50]
}

test "an odd cent goes to whoever lost the most by rounding, and on a tie to the first" {
  legs = legs_for([sold(1, 1)], [hand(1, [(1, 1)]), hand(2, [(1, 1)]), hand(3, [(1, 1)])])
  expect share_out(0.10, legs, [4, 1, 2]) == [0.06, 0.01, 0.03]
  expect share_out(0.02, legs, [1, 1, 1]) == [0.01, 0.01, 0]
}

test "an odd cent between two legs goes to the earlier on a tie" {
  legs = legs_for([sold(2, 1), sold(1, 1)], [hand(1, [(2, 2)]), hand(2, [(1, 1)])])
  expect share_out(0.03, legs, [1, 1]) == [0.01, 0.02]
}

test "a crew that comes back together after another's catch begins a new leg" {
  crew = [hand(1, [(1, 3)]), hand(2, [(2, 2)])]
  expect legs_for([sold(1, 1), sold(3, 1)], crew).size == 1
  expect legs_for([sold(1, 1), sold(2, 0), sold(3, 1)], crew).size == 3
}

test "a leg with no weight aboard keeps its part back" {
  legs = legs_for([sold(1, 30), sold(2, 10)], [hand(1, [(1, 2)]), hand(2, [(2, 2)])])
  expect share_out(4, legs, [0, 1]) == [0, 1]
}

test "a trip with no catch has nothing to share" {
  expect share_out(0, [], [1]) == [0]
  expect share_out(0, legs_for([sold(1, 0)], [hand(1, [(1, 1)])]), [1]) == [0]
}

test "the largest weights and amounts don't overflow" {
  legs = legs_for([sold(1, max_amount)], [hand(1, [(1, 1)]), hand(2, [(1, 1)])])
  half: Money = 5_000_000_000_000_000
  expect share_out(max_amount, legs, [Int.max_value(), Int.max_value()]) == [half, half]
}
