// Works out what the catch brought at auction.

import ./money { Amount, Money, add_to, max_amount }
import ./problem { LotId, Problem, Species }

// A day, in any numbering that goes up by one each day.
pub type Day = i32

// A weight. In C, it's a number of grams.
pub type Kilograms = Decimal(3)

// What a mixed lot holds, and the span in which it could have been caught. `first` and `last` are
// day numbers, and both are included. The span may be far wider than the trip.
pub data Mix { species: Species, first: Day, last: Day }

// One lot, as the auction sold it.
pub data Lot {
  id: LotId,
  // A day number, counted as the crew's stints are. It's ignored if the lot is mixed.
  caught_on: Day,
  // In C, it's in grams.
  weight: Kilograms,
  // In C, it's in cents.
  price_per_kg: Money,
  // Set this to divide the lot among its days by the logbook. In C, set `is_some` too, and leave it
  // all 0 for a dated lot.
  mixed: Mix? = none,
}

// A change to a lot's weight, which is negative if the lot weighed less than it was sold as. In C,
// it's in grams.
pub data Correction { lot: LotId, change: Kilograms }

// One lot after its corrections, with the day number and the mix that it was given. In C, it's in
// grams and cents.
pub data Sale { lot: LotId, caught_on: Day, weight: Kilograms, value: Amount, mixed: Mix? = none }

// Returns a sale for each lot, in the same order.
pub fn price_lots(lots: [Lot], corrections: [Correction]) -> List<Sale> {
  claim succeeds == are_lots_valid(lots, corrections)
  claim if fails problem {
    is_true_of_lots(problem, lots, corrections) or problem is :too_large
  }

  claim if succeeds { result.size == lots.size }
  claim if succeeds {
    result.sum(sale => sale.value).units == worth_of(lots, corrections)
  }

  claim if succeeds {
    every i, lot in lots { is_sale_of(result[i], lot, corrections) }
  }

  check_lot_ids(lots, corrections)
  changes = grams_changed(corrections)
  lots.map(lot => price_lot(lot, changes.get(lot.id) else 0))
}

// A lot is worth its corrected weight times its price, to the nearest cent, and half a cent goes
// up.
pub spec fn is_sale_of(sale: Sale, lot: Lot, corrections: [Correction]) -> Bool {
  sale.lot == lot.id
    and sale.caught_on == lot.caught_on
    and sale.mixed == lot.mixed
    and sale.weight.units == lot.weight.units + net_change(corrections, lot.id)
    and sale.value.units == (sale.weight.units * lot.price_per_kg.units + 500) / 1000
}

pub spec fn are_lots_valid(lots: [Lot], corrections: [Correction]) -> Bool {
  are_lot_ids_valid(lots, corrections)
    and every lot in lots { can_be_priced(lot, net_change(corrections, lot.id)) }
}

// Whether a problem names a lot that really has that mistake.
pub spec fn is_true_of_lots(problem: Problem, lots: [Lot], corrections: [Correction]) -> Bool {
  match problem {
    :duplicate_lot(id) => lots.count(lot => lot.id == id) >= 2
    :unknown_lot(id) =>
      corrections.any(correction => correction.lot == id) and not lots.any(lot => lot.id == id)
    :negative_price(id) => lots.any(lot => lot.id == id and lot.price_per_kg < 0)
    :negative_weight(id) =>
      lots.any(lot => lot.id == id and lot.weight.units + min(net_change(corrections, id), 0) < 0)
    else => false
  }
}

// Whether each lot is listed once, and each correction names one of them.
spec fn are_lot_ids_valid(lots: [Lot], corrections: [Correction]) -> Bool {
  (every i, lot in lots {
    every j in 0..i { lots[j].id != lot.id }
  })
    and every correction in corrections {
      any lot in lots { lot.id == correction.lot }
    }
}

spec fn can_be_priced(lot: Lot, change: Int) -> Bool {
  grams = lot.weight.units + change
  lot.weight >= 0
    and lot.price_per_kg >= 0
    and 0 <= grams <= Int.max_value()
    and (grams * lot.price_per_kg.units + 500) / 1000 <= max_amount.units
}

// What the lots are worth together, in cents, after their corrections.
pub spec fn worth_of(lots: [Lot], corrections: [Correction]) -> Int {
  lots.sum(
    lot => ((lot.weight.units + net_change(corrections, lot.id)) * lot.price_per_kg.units + 500)
      / 1000
  )
}

spec fn net_change(corrections: [Correction], lot: LotId) -> Int {
  corrections.sum(correction => if correction.lot == lot { correction.change.units } else { 0 })
}

fn check_lot_ids(lots: [Lot], corrections: [Correction]) {
  claim succeeds == are_lot_ids_valid(lots, corrections)
  claim if fails problem { is_true_of_lots(problem, lots, corrections) }

  var ids = Set<LotId>()
  for at, lot in lots {
    invariant every i in 0..at {
      every j in 0..i { lots[j].id != lots[i].id }
    }

    invariant every id: LotId {
      ids.has(id) == any i in 0..at { lots[i].id == id }
    }

    if ids.has(lot.id) { fail Problem.duplicate_lot(lot.id) }
    ids.add(lot.id)
  }

  if corrections.first_where(correction => not ids.has(correction.lot)) is some(stray) {
    fail Problem.unknown_lot(stray.lot)
  }
}

// A list holds at most 2^56 corrections, each of at most 2^63 grams, so no sum of them reaches
// this. Nothing is refused by it. It only shows the prover that a weight can be added without
// overflow.
const change_bound: i128 = 1 << 120

// Adds up each lot's corrections. The sums are wide so that their order can't matter.
fn grams_changed(corrections: [Correction]) -> Map<LotId, i128> {
  claim never panics
  claim every lot: LotId { (result.get(lot) else 0) == net_change(corrections, lot) }
  claim every _, change in result { -change_bound <= change <= change_bound }

  var changes = Map<LotId, i128>()
  for at, correction in corrections {
    invariant every _, change in changes { -at * (1 << 63) <= change <= at * (1 << 63) }

    changes.get_or_insert(correction.lot, 0) += correction.change.units
  }

  changes
}

fn price_lot(lot: Lot, change_in_grams: i128) -> Sale {
  proved require -change_bound <= change_in_grams <= change_bound
  claim never panics
  claim succeeds == can_be_priced(lot, change_in_grams)

  if lot.price_per_kg < 0 { fail Problem.negative_price(lot.id) }

  grams = lot.weight.units + change_in_grams
  if lot.weight < 0 or grams < 0 { fail Problem.negative_weight(lot.id) }

  weight = Kilograms.units(Int.of(grams) else fail Problem.too_large)
  value = lot.price_per_kg.mul(weight, :half_up) else fail Problem.too_large
  if value > max_amount { fail Problem.too_large }
  Sale { lot: lot.id, caught_on: lot.caught_on, weight, value, mixed: lot.mixed }
}

pub fn total_value(sales: [Sale]) -> Amount {
  claim fails == (sales.sum(sale => sale.value) > max_amount)
  claim if fails problem { problem is :too_large }
  claim if succeeds { result == sales.sum(sale => sale.value) }

  var total: Amount = 0
  for sale in sales { total = add_to(total, sale.value) }

  total
}
