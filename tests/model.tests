// Compares `settle` with a plain model, on generated seasons. The model works out every figure to
// the cent from the rules in README.md and NOTES.md, and calls none of the library's code.

import /crewshare { Agreement, Bonus, CrewSlip, Settlement, Trip, settle }
import /src/auction { Correction, Day, Kilograms, Lot, Mix }
import /src/crew { Member, Stint }
import /src/expenses { CostRule, Expense, Side }
import /src/logbook { LogEntry }
import /src/money { Money, Percent, Portion }
import /src/problem { Category, LotId, MemberId, Problem, Species }
import /src/split { Loss }
import ./helpers { no_loss }

// Drafts are small and valid, so that most of them reach every rule.
type Cents = Int where 0 <= it <= 1_000_000
type Grams = Int where 0 <= it <= 50_000
type TripDay = Int where 0 <= it <= 3
type SpanDay = Int where -1 <= it <= 4
type Fish = Int where 0 <= it <= 1
type Shares = Int where 0 <= it <= 300
type Hands = List<DraftHand> where it.size <= 40

data DraftMix { fish: Fish, first: SpanDay, last: SpanDay }
data DraftLot { day: TripDay, grams: Grams, reweighed: Grams?, price: Cents, mix: DraftMix? = none }
data DraftEntry { day: TripDay, fish: Fish, grams: Grams }

data DraftHand {
  is_skipper: Bool,
  shares: Shares,
  minimum: Cents,
  aboard: [Bool; 4],
  owes: Cents = 0,
}

data DraftTrip {
  lots: List<DraftLot>,
  bills: List<(Side, Cents)>,
  hands: Hands,
  logbook: List<DraftEntry> = [],
}

data DraftTerms { owner: Portion, recovery: Portion, bonus: Portion, threshold: Cents }

// A dated lot, or one day's part of some mixed lots.
data Part { day: TripDay, cents: Int }

fn DraftTerms.agreement(self) -> Agreement {
  Agreement {
    owner_percent: @owner,
    recovery_percent: @recovery,
    skipper_bonus: Bonus { percent: @bonus, threshold: Money.units(@threshold) },
    cost_rules: Side.all.map(side => CostRule(Category(Int(side)), side)),
  }
}

fn DraftHand.member(self, id: Int) -> Member {
  var stints = List<Stint>()
  for day, is_aboard in @aboard {
    if is_aboard { stints.push(Stint { first: Day(day), last: Day(day) }) }
  }

  Member {
    id: MemberId(id),
    is_skipper: @is_skipper,
    shares: @shares,
    daily_minimum: Money.units(@minimum),
    stints,
    personal_charges: Money.units(@owes),
  }
}

fn DraftTrip.trip(self) -> Trip {
  var trip = Trip { lots: [], corrections: [], expenses: [], crew: [] }
  for i, lot in @lots {
    (id, weight, price_per_kg) = (LotId(i), Kilograms.units(lot.grams), Money.units(lot.price))
    mixed = lot.mix.map(mix => Mix {
      species: Species(mix.fish),
      first: Day(mix.first),
      last: Day(mix.last),
    })

    trip.lots.push(Lot { id, caught_on: Day(lot.day), weight, price_per_kg, mixed })
    if lot.reweighed is some(grams) {
      trip.corrections.push(Correction { lot: id, change: Kilograms.units(grams - lot.grams) })
    }
  }

  for (side, cents) in @bills {
    trip.expenses.push(Expense { category: Category(Int(side)), amount: Money.units(cents) })
  }

  for entry in @logbook {
    weight = Kilograms.units(entry.grams)
    trip.logbook.push(LogEntry { day: Day(entry.day), species: Species(entry.fish), weight })
  }

  for i, hand in @hands { trip.crew.push(hand.member(i)) }
  trip
}

fn DraftLot.value(self) -> Int { ((@reweighed else @grams) * @price + 500) / 1000 }

fn DraftTrip.spent(self, side: Side) -> Int {
  @bills.filter(bill => bill.0 == side).sum(bill => Int(bill.1))
}

fn DraftTrip.is_manned(self, day: TripDay) -> Bool {
  @hands.any(hand => hand.aboard[day] and hand.shares > 0)
}

// The grams that were logged for a mixed lot on each of the trip's days.
fn DraftTrip.logged(self, mix: DraftMix) -> List<Int> {
  List.filled_by(4, day => {
    @logbook
      .filter(entry => entry.fish == mix.fish and entry.day == day and mix.first <= day <= mix.last)
      .sum(entry => Int(entry.grams))
  })
}

// Why a lot would be refused, if it would.
fn DraftTrip.fault(self, lot: DraftLot, id: LotId) -> Problem? {
  mix = lot.mix else return if @is_manned(lot.day) { none } else { :nobody_aboard(id) }
  if mix.first > mix.last { return :backward_span(id) }
  if @logged(mix).sum() == 0 { return :nothing_logged(id) }
  for day, grams in @logged(mix) {
    if grams > 0 and not @is_manned(TripDay(day)) { return :nobody_aboard(id) }
  }

  none
}

fn DraftTrip.without_faults(self) -> DraftTrip {
  DraftTrip { ..self, lots: @lots.filter(lot => @fault(lot, LotId(0)) is none) }
}

// The dated lots that the office would have had to make by hand.
fn DraftTrip.parts(self) -> List<Part> {
  var parts = List<Part>()
  for i, lot in @lots {
    mix = lot.mix else {
      parts.push(Part { day: lot.day, cents: lot.value() })
      continue
    }

    if @lots[..i].any(earlier => earlier.mix == lot.mix) { continue }

    together = @lots.filter(other => other.mix == lot.mix).sum(other => other.value())
    for day, cents in divide(together, @logged(mix)) {
      if @logged(mix)[day] > 0 { parts.push(Part { day: TripDay(day), cents }) }
    }
  }

  parts
}

fn percent_of(cents: Int, percent: Percent) -> Int { cents * percent.units / 10_000 }

// Returns what's left of `cents`, which is negative if it fell short, and updates the loss.
fn repay(cents: Int, edit loss: Int, terms: DraftTerms) -> Int {
  if cents < 0 {
    loss -= cents
    return cents
  }

  repaid = min(loss, percent_of(cents, terms.recovery))
  loss -= repaid
  cents - repaid
}

// Divides cents by weight. Each odd cent goes to whoever lost the most by rounding down, or on a
// tie to the first of them.
fn divide(cents: Int, weights: [Int]) -> List<Int> {
  whole = weights.sum()
  if whole == 0 { return List.filled(weights.size, 0) }

  var parts = weights.map(weight => Int(i128(cents) * weight / whole))
  var lost = weights.map(weight => Int(i128(cents) * weight % whole))
  while parts.sum() < cents {
    var loser = 0
    for i in 0..lost.size {
      if lost[i] > lost[loser] { loser = i }
    }

    parts[loser] += 1
    lost[loser] = -1
  }

  parts
}

// Each day of catch, with its value.
fn DraftTrip.days(self) -> List<(Int, Int)> {
  parts = @parts()
  [0, 1, 2, 3]
    .filter(day => parts.any(part => part.day == day))
    .map(day => (day, parts.filter(part => part.day == day).sum(part => part.cents)))
}

// The legs, each of which is days of catch in a row with the same people aboard.
fn DraftTrip.legs(self) -> List<List<TripDay>> {
  var legs = List<List<TripDay>>()
  for (day, _) in @days() {
    if legs.last() is some(leg) and @hands.all(hand => hand.aboard[leg[0]] == hand.aboard[day]) {
      legs[legs.size - 1].push(TripDay(day))
    } else {
      legs.push([TripDay(day)])
    }
  }

  legs
}

// What each hand gets of a pool, to the cent.
fn DraftTrip.share_out(self, pool: Int, weight: fn(DraftHand) -> Int) -> List<Int> {
  legs = @legs()
  values = legs.map(leg => @parts().filter(part => leg.has(part.day)).sum(part => part.cents))
  var paid = List.filled(@hands.size, 0)
  for at, cents in divide(pool, values) {
    weights = @hands.map(hand => if hand.aboard[legs[at][0]] { weight(hand) } else { 0 })
    for i, cut in divide(cents, weights) { paid[i] += cut }
  }

  paid
}

fn DraftTrip.weight_aboard(self, day: TripDay, weight: fn(DraftHand) -> Int) -> Int {
  @hands.filter(hand => hand.aboard[day]).sum(hand => weight(hand))
}

// Whether `paid` is one hand's exact part of a pool, give or take under two cents for each day on
// which they caught something. So someone who caught nothing has to get exactly nothing. This
// knows nothing of legs or odd cents, so it would catch a rounding rule that's unfair.
fn DraftTrip.is_part(
  self,
  lots: [Part],
  paid: Money,
  pool: Int,
  hand: DraftHand,
  weight: fn(DraftHand) -> Int,
) -> Bool {
  caught = lots.filter(lot => hand.aboard[lot.day] and lot.cents > 0 and weight(hand) > 0)
  if caught.is_empty() { return paid == 0 }

  // The weight aboard on any day divides this.
  var parts = 1
  for day in 0..4 { parts *= max(@weight_aboard(day, weight), 1) }

  var exact: i128 = 0
  for lot in caught {
    exact += i128(pool) * lot.cents * weight(hand) * (parts / @weight_aboard(lot.day, weight))
  }

  cent = i128(parts) * @lots.sum(lot => lot.value())
  days = Set.of(caught.map(lot => Int(lot.day))).size
  (cent * paid.units - exact).abs() < cent * 2 * days
}

fn by_shares(hand: DraftHand) -> Int { hand.shares }

fn by_skippers(hand: DraftHand) -> Int {
  if hand.is_skipper { 1 } else { 0 }
}

fn check_trip(draft: DraftTrip, terms: DraftTerms, brought: Loss, settled: Settlement) {
  var common_loss = brought.common.units, crew_loss = brought.crew.units
  sales = draft.lots.sum(lot => lot.value())
  net = max(repay(sales - draft.spent(:common), edit common_loss, terms), 0)
  owner_share = percent_of(net, terms.owner)
  pool = max(repay(net - owner_share - draft.spent(:crew), edit crew_loss, terms), 0)
  bonus = percent_of(max(net - terms.threshold, 0), terms.bonus)

  expect settled.sales.units == sales and settled.owner.share.units == owner_share
  expect settled.carried.common.units == common_loss and settled.carried.crew.units == crew_loss
  expect settled.crew.sum(slip => slip.share.units) == pool
  expect settled.days.map(caught => (Int(caught.day), caught.value.units)) == draft.days()

  (shares, bonuses) = (draft.share_out(pool, by_shares), draft.share_out(bonus, by_skippers))
  expect settled.crew.map(slip => slip.share.units) == shares
  expect settled.crew.map(slip => slip.bonus.units) == bonuses

  parts = draft.parts()
  for i, hand in draft.hands {
    slip = settled.crew[i]
    days = hand.aboard.count(is_aboard => is_aboard)
    expect slip.member == MemberId(i) and slip.days_aboard == days
    expect slip.catch_aboard.units
      == parts.filter(part => hand.aboard[part.day]).sum(part => part.cents)

    expect draft.is_part(parts, slip.share, pool, hand, by_shares)
    expect draft.is_part(parts, slip.bonus, bonus, hand, by_skippers)
    expect slip.guarantee.units == max(hand.minimum * days - shares[i] - bonuses[i], 0)
    expect slip.payout.units == max(shares[i] + bonuses[i] - hand.owes, hand.minimum * days)
    expect slip.charges_taken.units
      == max(shares[i] + bonuses[i], hand.minimum * days) - slip.payout.units
  }

  expect settled.owner.expenses.units == draft.spent(:owner)
  expect settled.owner.bonuses.units == bonuses.sum()
  expect settled.owner.guarantees == settled.crew.sum(slip => slip.guarantee)
  expect settled.owner.charges_taken == settled.crew.sum(slip => slip.charges_taken)
  expect settled.owner.advanced.units
    == max(common_loss - brought.common.units, 0) + max(crew_loss - brought.crew.units, 0)

  // The owner gets whatever nobody else does.
  recovered = max(brought.common.units - common_loss, 0) + max(brought.crew.units - crew_loss, 0)
  paid_out = draft.bills.sum(bill => Int(bill.1)) + settled.crew.sum(slip => slip.payout.units)
  expect settled.owner.recovered.units == recovered
  expect settled.owner.payout.units == max(sales - paid_out - recovered, 0)
  expect settled.owner.top_up.units == max(paid_out + recovered - sales, 0)
}

// A refusal names the first lot at fault, and the spans are checked before the crew.
fn check_refusal(draft: DraftTrip, terms: DraftTerms, brought: Loss) {
  faults = List
    .filled_by(draft.lots.size, i => draft.fault(draft.lots[i], LotId(i)))
    .filter_map(fault => fault)
  first = faults.first_where(fault => fault is not :nobody_aboard(_)) else faults[0]
  expect settle(draft.trip(), terms.agreement(), brought) fails problem and problem == first
}

test "a season agrees with the model" (terms: DraftTerms, season: [DraftTrip; 3]) {
  var loss = no_loss
  for drawn in season {
    draft = drawn.without_faults()
    if draft.lots.size < drawn.lots.size { check_refusal(drawn, terms, loss) }

    settled = settle(draft.trip(), terms.agreement(), loss)
    check_trip(draft, terms, loss, settled)
    loss = settled.carried
  }
}

// In a generated season, a mixed lot seldom has a full logbook, a crew, and another lot like it.
test "well-logged mixed lots agree with the model" (
  terms: DraftTerms,
  drawn: DraftTrip,
  weights: [Grams; 8],
  prices: [Cents; 6],
) {
  var draft = copy drawn
  draft.hands = drawn.hands.first_items(39)
    + [DraftHand { is_skipper: false, shares: 1, minimum: 0, aboard: [true; 4] }]
  for i, grams in weights {
    draft.logbook.push(DraftEntry { day: TripDay(i % 4), fish: Fish(i / 4), grams })
  }

  for i, price in prices {
    mix = DraftMix { fish: Fish(i % 2), first: SpanDay(i / 4), last: 3 }
    draft.lots.push(DraftLot { day: 0, grams: 1000, reweighed: none, price, mix })
  }

  draft = draft.without_faults()
  check_trip(draft, terms, no_loss, settle(draft.trip(), terms.agreement(), no_loss))
}

// Generated trips are seldom this crowded, and seldom have so many ties.
test "a large crew's odd cents agree with the model" {
  hands = List.filled_by(each(5, 13, 40), i => {
    aboard = [i % 3 != 1, true, i % 3 != 1, i % 2 == 0]
    DraftHand { is_skipper: i % 4 == 0, shares: 50 * (i % 6 + 1), minimum: i % 5, aboard }
  })

  price = each(1..60)
  lots =
    List.filled_by(4, day => DraftLot { day: TripDay(day), grams: 7000, reweighed: none, price })
  draft = DraftTrip { lots, bills: [(:common, 3), (:owner, 1_000_000)], hands }
  terms = DraftTerms { owner: 40, recovery: 50, bonus: 10, threshold: 5 }
  loss = Loss { common: 0.11, crew: 0.07 }
  check_trip(draft, terms, loss, settle(draft.trip(), terms.agreement(), loss))
}

// A generated hand seldom earns more than their minimum, and then has nothing taken off.
test "charges that are taken in full, in part or not at all agree with the model" (
  terms: DraftTerms,
  owed: [Cents; 6],
  price: Cents,
) {
  hands = List.filled_by(owed.size, i => {
    minimum = Cents(price * (i % 3) / 8)
    DraftHand { is_skipper: i < 2, shares: 100, minimum, aboard: [true; 4], owes: owed[i] }
  })

  lot = DraftLot { day: 0, grams: 6000, reweighed: none, price }
  draft = DraftTrip { lots: [lot], bills: [(:owner, 500_000)], hands }
  check_trip(draft, terms, no_loss, settle(draft.trip(), terms.agreement(), no_loss))
}

test "the order of the lots, corrections, expenses and logbook changes no slip" (
  terms: DraftTerms,
  drawn: DraftTrip,
) {
  var trip = drawn.without_faults().trip()
  forward = settle(trip, terms.agreement(), no_loss)

  trip.lots.reverse()
  trip.corrections.reverse()
  trip.expenses.reverse()
  trip.logbook.reverse()
  backward = settle(trip, terms.agreement(), no_loss)
  expect backward == Settlement { ..forward, lots: forward.lots.reversed() }
}
