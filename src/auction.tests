import /tests/helpers { correction, dated }

fn lot(id: Int, weight: Kilograms, price_per_kg: Money) -> Lot {
  dated(id, 1, weight, price_per_kg)
}

test "a lot is worth its weight times its price, to the nearest cent" {
  sales = price_lots([lot(1, 412.5, 3.20), lot(2, 0.5, 0.01), lot(3, 0.499, 0.01)], [])
  expect sales.map(sale => sale.value) == [1320.00, 0.01, 0.00]
  expect total_value(sales) == 1320.01
}

test "corrections add up, and change only their own lot" {
  corrections = [correction(2, -150), correction(2, 60.5), correction(3, -10)]
  sales = price_lots([lot(1, 100, 2), lot(2, 100, 2), lot(3, 10, 2)], corrections)
  expect sales.map(sale => sale.weight) == [100, 10.5, 0]
  expect sales.map(sale => sale.value) == [200, 21, 0]
}

test "a mistake names its lot" {
  expect price_lots([lot(1, 1, 1), lot(1, 2, 2)], []) fails :duplicate_lot(LotId(1))
  expect price_lots([lot(1, 1, -0.01)], []) fails :negative_price(LotId(1))
  expect price_lots([lot(1, -1, 1)], [correction(1, 2)]) fails :negative_weight(LotId(1))
  expect price_lots([lot(1, 1, 1)], [correction(1, -1.001)]) fails :negative_weight(LotId(1))
  expect price_lots([lot(1, 1, 1)], [correction(2, 0)]) fails :unknown_lot(LotId(2))
}

test "figures that are too large to count are refused" {
  heaviest = Kilograms.units(Int.max_value())
  expect total_value(price_lots([lot(1, 1, max_amount)], [])) == max_amount
  expect price_lots([lot(1, 1, max_amount + 0.01)], []) fails :too_large
  expect price_lots([lot(1, heaviest, max_amount)], []) fails :too_large
  expect price_lots([lot(1, heaviest, 0)], [correction(1, 0.001)]) fails :too_large
  expect total_value(price_lots([lot(1, 1, max_amount), lot(2, 1, 0.01)], [])) fails :too_large
}
