// Puts each expense on the side of the split that the agreement gives it.

import ./money { Amount, Money, add_to, max_amount }
import ./problem { Category, Problem }

// Who bears an expense.
pub type Side =
  // It comes off the sales before they're divided.
  | common
  // It comes off the crew's part.
  | crew
  // It comes off the owner's part.
  | owner

// The highest number that stands for a Side. Exporting it also puts the Sides in the C header.
export const last_side: Side = :owner

// One line of an agreement, which says who pays for a kind of expense.
pub data CostRule {
  category: Category,
  // One of the Side constants. It's a plain byte so that a wrong number can be refused with a
  // reason. As a Side, it would abort the caller before the library saw it. Left unset, it's
  // common.
  side: u8,
}

pub fn CostRule.new(category: Category, side: Side) -> CostRule {
  CostRule { category, side: u8(Int(side)) }
}

// One of the trip's bills. In C, its amount is in cents.
pub data Expense { category: Category, amount: Money }

// A trip's expenses, added up for each side.
pub data Costs { common: Amount, crew: Amount, owner: Amount }

// What the expenses that the rules assign to one side come to.
pub spec fn assigned_to(side: Side, expenses: [Expense], rules: [CostRule]) -> Int {
  expenses.sum(expense => {
    if rules.has(CostRule(expense.category, side)) { expense.amount.units } else { 0 }
  })
}

pub spec fn has_one_side_each(rules: [CostRule]) -> Bool {
  every a in rules {
    every b in rules { a.category != b.category or a.side == b.side }
  }
}

// Whether each category is listed once, with one of the three sides.
spec fn are_rules_valid(rules: [CostRule]) -> Bool {
  every i, rule in rules {
    rule.side <= 2 and every j in 0..i { rules[j].category != rule.category }
  }
}

// Whether the rules give each expense a side, none is negative, and no side's total is too large.
pub spec fn are_expenses_valid(expenses: [Expense], rules: [CostRule]) -> Bool {
  are_rules_valid(rules)
    and (every expense in expenses {
      expense.amount >= 0 and any rule in rules { rule.category == expense.category }
    })
    and assigned_to(:common, expenses, rules) <= max_amount.units
    and assigned_to(:crew, expenses, rules) <= max_amount.units
    and assigned_to(:owner, expenses, rules) <= max_amount.units
}

// Whether a problem names a category that really has that mistake.
pub spec fn is_true_of_costs(problem: Problem, expenses: [Expense], rules: [CostRule]) -> Bool {
  match problem {
    :duplicate_category(category) => rules.count(rule => rule.category == category) >= 2
    :unknown_side(category) => rules.any(rule => rule.category == category and rule.side > 2)
    :unassigned_category(category) => expenses.any(expense => expense.category == category)
      and not rules.any(rule => rule.category == category)
    :negative_expense(category) =>
      expenses.any(expense => expense.category == category and expense.amount < 0)
    else => false
  }
}

pub fn total_costs(expenses: [Expense], rules: [CostRule]) -> Costs {
  claim succeeds == are_expenses_valid(expenses, rules)
  claim if fails problem {
    is_true_of_costs(problem, expenses, rules) or problem is :too_large
  }

  claim if succeeds { has_one_side_each(rules) }
  claim if succeeds {
    result.common.units == assigned_to(:common, expenses, rules)
      and result.crew.units == assigned_to(:crew, expenses, rules)
      and result.owner.units == assigned_to(:owner, expenses, rules)
  }

  // No expense is dropped or counted twice.
  claim if succeeds {
    result.common + result.crew + result.owner == expenses.sum(expense => expense.amount)
  }

  sides = sides_by_category(rules)
  var costs = Costs { common: 0, crew: 0, owner: 0 }
  for expense in expenses {
    // Guessing a side could charge the crew for something that the owner should pay.
    side = sides.get(expense.category) else fail Problem.unassigned_category(expense.category)
    if expense.amount < 0 { fail Problem.negative_expense(expense.category) }

    match side {
      :common => costs.common = add_to(costs.common, expense.amount)
      :crew => costs.crew = add_to(costs.crew, expense.amount)
      :owner => costs.owner = add_to(costs.owner, expense.amount)
    }
  }

  costs
}

fn sides_by_category(rules: [CostRule]) -> Map<Category, Side> {
  claim succeeds == are_rules_valid(rules)
  claim if fails problem { is_true_of_costs(problem, [], rules) }
  claim if succeeds {
    every rule: CostRule {
      rules.has(rule) == (result.get(rule.category) is some(side) and Int(side) == rule.side)
    }
  }

  var sides = Map<Category, Side>()
  for at, rule in rules {
    invariant every category: Category {
      sides.has(category) == any i in 0..at { rules[i].category == category }
    }

    if sides.has(rule.category) { fail Problem.duplicate_category(rule.category) }
    sides[rule.category] = Side.all.get(rule.side) else fail Problem.unknown_side(rule.category)
  }

  sides
}
