// Which reason a trip is refused for, when it has several mistakes.

import /crewshare { Agreement, Trip, explain, settle }
import /src/crew { Member }
import /src/expenses { CostRule }
import /src/problem { Category, LotId, MemberId, Problem }
import /src/split { Loss }
import ./helpers {
  bill, cod, correction, dated, entry, food, haddock, hand, mixed, most, no_loss, plain_trip, usual,
}

fn reason_for(trip: Trip) -> Text? {
  _ = settle(trip, usual, no_loss) catch problem { return explain(problem) }
  none
}

test "an unshared lot is named before negative charges, and those before a negative minimum" {
  var trip = plain_trip()
  trip.lots[0].caught_on = 9
  trip.crew[0].daily_minimum = -0.01
  trip.crew[1].personal_charges = -0.01
  expect reason_for(trip) == "nobody with a share was aboard when lot 1 was caught"

  trip.lots[0].caught_on = 1
  expect reason_for(trip) == "crew member 2 has negative personal charges"

  trip.crew[1].personal_charges = 0
  expect reason_for(trip) == "crew member 1 has a negative guaranteed minimum"
}

data Figures { trip: Trip, agreement: Agreement, brought: Loss }

// A mistake for each check, in the order that NOTES.md gives.
type Mistake =
  | owner_percent
  | correction
  | price
  | side
  | expense
  | log_entry
  | span
  | stints
  | date
  | charges
  | loss
  | threshold
  | bonus_percent
  | minimum
  | guarantees

// Makes a mistake that leaves the others as they are, and returns the reason that it should get.
fn Figures.make(edit self, mistake: Mistake) -> Problem {
  match mistake {
    :owner_percent => {
      @agreement.owner_percent = 101
      :bad_percent
    }
    :correction => {
      @trip.corrections.push(correction(9, 1))
      :unknown_lot(LotId(9))
    }
    :price => {
      @trip.lots.push(dated(2, 1, 1, -1))
      :negative_price(LotId(2))
    }
    :side => {
      @agreement.cost_rules.push(CostRule { category: Category(9), side: 3 })
      :unknown_side(Category(9))
    }
    :expense => {
      @trip.expenses.push(bill(food, -1))
      :negative_expense(food)
    }
    :log_entry => {
      @trip.logbook.push(entry(haddock, 1, -1))
      :negative_entry(haddock)
    }
    :span => {
      @trip.lots.push(mixed(3, cod, (4, 1), 1, 1))
      :backward_span(LotId(3))
    }
    :stints => {
      @trip.crew.push(hand(3, [(1, 2), (2, 3)]))
      :bad_stints(MemberId(3))
    }
    :date => {
      @trip.lots[0].caught_on = 9
      :nobody_aboard(LotId(1))
    }
    :charges => {
      @trip.crew[1].personal_charges = -1
      :negative_charges(MemberId(2))
    }
    :loss => {
      @brought.crew = -1
      :negative_loss
    }
    :threshold => {
      @agreement.skipper_bonus.threshold = -1
      :negative_threshold
    }
    :bonus_percent => {
      @agreement.skipper_bonus.percent = 101
      :bad_percent
    }
    :minimum => {
      @trip.crew[1].daily_minimum = -1
      :negative_minimum(MemberId(2))
    }
    :guarantees => {
      for id in 4..6 {
        @trip.crew.insert(0, Member { ..hand(id, [(5, 5)]), daily_minimum: most })
      }

      :too_large
    }
  }
}

test "of any two mistakes, the reason is the one that's checked first" {
  first = each(0..Mistake.all.size)
  second = each(first..Mistake.all.size)
  var figures = Figures { trip: plain_trip(), agreement: usual, brought: no_loss }
  reason = figures.make(Mistake.all[first])
  if second > first { _ = figures.make(Mistake.all[second]) }

  expect settle(figures.trip, figures.agreement, figures.brought) fails problem
    and problem == reason
}

test "the crew list is checked a member at a time, and then the charges, and then the minimums" {
  var trip = plain_trip()
  trip.crew = [
    Member { ..hand(1), daily_minimum: most },
    Member { ..hand(2), daily_minimum: -1 },
    Member { ..hand(3), personal_charges: -1 },
    hand(4, [(2, 1)]),
    hand(5, [(2, 1)], shares: -1),
    hand(1, [(2, 1)], shares: -1),
  ]
  expect settle(trip, usual, no_loss) fails :bad_stints(MemberId(4))
  _ = trip.crew.remove(3)
  expect settle(trip, usual, no_loss) fails :negative_shares(MemberId(5))
  _ = trip.crew.remove(3)
  expect settle(trip, usual, no_loss) fails :duplicate_member(MemberId(1))
  _ = trip.crew.remove(3)
  expect settle(trip, usual, no_loss) fails :negative_charges(MemberId(3))
  _ = trip.crew.remove(2)
  expect settle(trip, usual, no_loss) fails :too_large
  _ = trip.crew.remove(0)
  expect settle(trip, usual, no_loss) fails :negative_minimum(MemberId(2))
}
