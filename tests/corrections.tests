// An office that keeps a boat's accounts, and corrects its paid trips just as it's instructed to.

import /crewshare { Settlement, Trip, settle }
import /src/auction { Kilograms }
import /src/money { Money }
import /src/problem { MemberId }
import /src/split { Loss }
import ./helpers { bill, correction, food, fuel, no_loss, payouts, plain_trip, usual }

const ann = MemberId(1)
const bo = MemberId(2)

// A trip's latest figures, and their settlement.
data Paid { trip: Trip, settled: Settlement }

type Office { paid: List<Paid> = [], loss: Loss = no_loss, owing: Map<MemberId, Money> = Map() }

fn Office.owed_by(self, member: MemberId) -> Money { @owing.get(member) else 0 }

fn Office.charge(edit self, member: MemberId, amount: Money) {
  @owing[member] = @owed_by(member) + amount
}

fn Office.pay(edit self, figures: Trip) {
  var trip = copy figures
  for edit member in trip.crew { member.personal_charges = @owed_by(member.id) }
  settled = settle(trip, usual, @loss)
  for slip in settled.crew { @charge(slip.member, -slip.charges_taken) }
  @paid.push(Paid { trip, settled })
  @loss = settled.carried
}

// These are the steps under "Correcting a paid trip" in README.md, so keep them the same.
fn Office.correct(edit self, corrected: Int, figures: Trip) {
  var loss = if corrected == 0 { no_loss } else { @paid[corrected - 1].settled.carried }
  for at in corrected..@paid.size {
    last = copy @paid[at]
    var trip = if at == corrected { copy figures } else { copy last.trip }
    for edit member in trip.crew { member.personal_charges = last.settled.taken_off(member.id) }

    settled = settle(trip, usual, loss)
    for slip in last.settled.crew { @charge(slip.member, slip.charges_taken) }
    for slip in settled.crew { @charge(slip.member, -slip.charges_taken) }
    @paid[at] = Paid { trip, settled }
    loss = settled.carried
    if loss == last.settled.carried { return }
  }

  @loss = loss
}

fn Settlement.taken_off(self, member: MemberId) -> Money {
  @crew.filter(slip => slip.member == member).sum(slip => slip.charges_taken)
}

// What each trip now takes off a member.
fn Office.taken_off(self, member: MemberId) -> List<Money> {
  @paid.map(paid => paid.settled.taken_off(member))
}

fn trip_corrected_by(change: Kilograms) -> Trip {
  Trip { ..plain_trip(), corrections: [correction(1, change)] }
}

test "correcting an earlier trip doesn't take what a later one already took" {
  var office = Office {}
  office.charge(ann, 2000)
  office.pay(trip_corrected_by(0))
  office.pay(trip_corrected_by(0))
  expect office.taken_off(ann) == [1500, 500]

  office.correct(0, trip_corrected_by(200))
  expect office.taken_off(ann) == [1500, 500] and office.owed_by(ann) == 0
  settled = office.paid[0].settled
  expect settled.crew.map(slip => (slip.share, slip.payout)) == [(1800, 300), (1800, 1800)]
  expect settled.owner.payout == 3900
}

test "what a corrected trip no longer takes is owing again" {
  var office = Office {}
  office.charge(ann, 2000)
  office.pay(trip_corrected_by(0))
  expect office.taken_off(ann) == [1500] and office.owed_by(ann) == 500

  office.correct(0, trip_corrected_by(-200))
  expect office.taken_off(ann) == [1200] and office.owed_by(ann) == 500 + 300
  settled = office.paid[0].settled
  expect settled.crew.map(slip => (slip.share, slip.payout)) == [(1200, 0), (1200, 1200)]
  expect settled.owner.payout == 2800
}

test "correcting a trip doesn't bring back a loss that an earlier correction cleared" {
  var office = Office {}, poor = trip_corrected_by(0)
  poor.expenses.push(bill(fuel, 6000))
  office.pay(poor)
  office.pay(trip_corrected_by(0))
  expect office.paid[1].settled.owner.recovered == 1000

  poor.corrections.push(correction(1, 200))
  office.correct(0, poor)
  office.correct(1, trip_corrected_by(200))
  expect office.paid[1].settled.owner.recovered == 0
  expect payouts(office.paid[1].settled) == [1800, 1800]
}

// Figures come in a few large steps, so that pay, debts and losses are often of the same size.
type Few = Int where 0 <= it <= 7

data Draft { catch_size: Few, fuel_bill: Few, food_bill: Few, minimum: Few, has_bo: Bool }
type Event = buy(Bool, Few) | sail(Draft) | correct(Few, Draft) | repeat(Few)

fn Draft.trip(self) -> Trip {
  var trip = trip_corrected_by(Kilograms.units(@catch_size * 200_001 - 1_000_000))
  trip.expenses.push(bill(fuel, Money.units(@fuel_bill * 50_000)))
  trip.expenses.push(bill(food, Money.units(@food_bill * 10_000)))
  trip.crew[0].daily_minimum = Money.units(@minimum * 2500)
  if not @has_bo { trip.crew.truncate(1) }
  trip
}

// Nobody has more taken off than they bought, and the rest is still in their account.
fn check_charges(office: Office, bought: [(MemberId, Money)]) {
  for member in [ann, bo] {
    debt = bought.filter(item => item.0 == member).sum(item => item.1)
    expect office.taken_off(member).sum() <= debt
    expect office.taken_off(member).sum() + office.owed_by(member) == debt
  }
}

// The owner gets back, or is still owed, just what they advanced.
fn check_losses(office: Office) {
  owners = office.paid.map(paid => paid.settled.owner)
  expect owners.sum(owner => owner.recovered) + office.loss.common + office.loss.crew
    == owners.sum(owner => owner.advanced)
}

test "however trips are corrected, no charge or loss is taken twice or forgotten" (
  first_trips: [Draft; 2],
  events: List<Event>,
) {
  var office = Office {}, bought: List<(MemberId, Money)> = [(ann, 2000)]
  office.charge(ann, 2000)
  for draft in first_trips { office.pay(draft.trip()) }

  for event in events {
    match event {
      :buy(is_ann, size) => {
        (member, amount) = (if is_ann { ann } else { bo }, Money.units(size * 40_000))
        office.charge(member, amount)
        bought.push((member, amount))
      }
      :sail(draft) => office.pay(draft.trip())
      :correct(which, draft) => office.correct(which % office.paid.size, draft.trip())

      // A correction that changes no figure mustn't change any settlement.
      :repeat(which) => {
        (at, before) = (which % office.paid.size, office.paid.map(paid => paid.settled))
        office.correct(at, office.paid[at].trip)
        expect office.paid.map(paid => paid.settled) == before
      }
    }

    check_charges(office, bought)
    check_losses(office)
  }
}
