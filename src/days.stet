// Works out what each day's catch sold for.

import ./auction { Day, Sale }
import ./money { Amount, max_amount }
import ./problem { LotId }

// What one day's catch sold for. In C, it's a day number and cents.
pub data CatchDay { day: Day, value: Amount }

// A day's catch, with the first lot that draws on it, for a refusal to name.
pub data Catch { day: Day, value: Amount, first_lot: LotId }

// Returns each day of catch once, in the order of their first lots.
pub fn catch_by_day(sales: [Sale]) -> List<Catch> {
  proved require sales.sum(sale => sale.value) <= max_amount

  var catches = Map<Day, Catch>()
  for sale in sales {
    blank = Catch { day: sale.caught_on, value: 0, first_lot: sale.lot }
    catches.get_or_insert(sale.caught_on, blank).value += sale.value
  }

  catches.values()
}

pub fn in_order(catches: [Catch]) -> List<CatchDay> {
  catches
    .map(caught => CatchDay { day: caught.day, value: caught.value })
    .sorted_by(each => each.day)
}
