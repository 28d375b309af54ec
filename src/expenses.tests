import ./money { max_amount }
import /tests/helpers { bill, food, fuel, repairs, usual }

const rules = usual.cost_rules

test "each expense goes to the side that the agreement names" {
  expenses = [bill(fuel, 900), bill(repairs, 40.50), bill(food, 120), bill(fuel, 0.25)]
  expect total_costs(expenses, rules) == Costs { common: 900.25, crew: 120, owner: 40.50 }
  expect total_costs([], []) == Costs { common: 0, crew: 0, owner: 0 }
}

test "an expense with no side, or with two, is refused" {
  expect total_costs([bill(Category(9), 1)], rules) fails :unassigned_category(Category(9))

  both = rules + [CostRule(repairs, :crew)]
  expect total_costs([], both) fails :duplicate_category(repairs)
}

test "a number that isn't a side is refused, even if no expense uses its rule" {
  expect Side.all.last() == last_side

  wrong = CostRule { category: Category(9), side: each(3, 4, 255) }
  expect total_costs([bill(fuel, 1)], rules + [wrong]) fails :unknown_side(Category(9))
}

test "an amount that's out of range is refused" {
  expect total_costs([bill(food, 5), bill(food, -0.01)], rules) fails :negative_expense(food)
  expect total_costs([bill(fuel, max_amount)], rules).common == max_amount
  expect total_costs([bill(fuel, max_amount), bill(fuel, 0.01)], rules) fails :too_large

  largest = Money.units(Int.max_value())
  expect total_costs([bill(fuel, 1), bill(fuel, largest)], rules) fails :too_large
}
