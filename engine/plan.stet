// Turns a problem into a list of yes-or-no steps, and a budget for them.
//
// The required copies are in the basket from the start. The number of further copies of an item is
// chosen a binary digit at a time, as in "add 4? add 2? add 1?". So there's exactly one way to
// reach each basket, and a stock of a million takes only twenty steps.

import ./order
import ./problem { Item, Problem, Refusal, Whole }

// Adds some copies of the item at an index, or doesn't. The cost is of them all, in units.
pub data Step { item: Size, copies: Whole, cost: i128 } where cost >= 0

pub data Plan {
  steps: List<Step>,
  // What the required copies cost.
  base: Whole,
  // Every step's cost is a multiple of this, so the table needs a column only for each multiple.
  unit: Int,
  // The most units that the steps may spend. It's negative if the required copies cost too much.
  budget: Int,
  // The most units of the budget that may be left at the end.
  leeway: Int,
} where unit >= 1

pub fn Plan.new(problem: Problem) -> Plan fails Refusal {
  problem.check_ranges()
  base = required_cost(problem.items) else fail :total_overflows
  unit = common_unit(problem.items)

  var steps = List<Step>()
  for index in order.indexes(problem) {
    item = problem.items[index]
    for copies in binary_digits(useful_copies(problem, item)) {
      steps.push(Step { item: index, copies, cost: i128(copies) * (item.cost / unit) })
    }
  }

  budget = spendable(steps, (problem.max_total - base).floor_div(unit))
  leeway = budget - (problem.min_total - base).ceil_div(unit)
  Plan { steps, base, unit, budget, leeway }
}

// The table has a column for each amount of the budget that may be left.
pub fn Plan.columns(self) -> Size { max(@budget + 1, 0) }

// The quantity of each item, given the answer to each step.
pub fn Plan.quantities(self, items: [Item], path: [Bool]) -> List<Int> {
  var quantities = items.map(item => Int(item.required))
  for index, step in @steps {
    if path[index] { quantities[step.item] += step.copies }
  }

  quantities
}

// Returns none if the cost doesn't fit in an Int.
fn required_cost(items: [Item]) -> Whole? {
  var total = 0
  for item in items {
    total = try total.checked_add(try item.cost.checked_mul(item.required))
  }

  total
}

// The greatest common divisor of the costs of the items that leave a choice.
fn common_unit(items: [Item]) -> Int {
  var unit = 0
  for item in items {
    if item.stock > item.required { unit = unit.gcd(item.cost) }
  }

  max(unit, 1)
}

// The most copies worth adding to the required ones: enough to fill any quota and to pass
// max_total. A basket with more is neither valid nor the nearest one above the range.
fn useful_copies(problem: Problem, item: Item) -> Int {
  spare = item.stock - item.required
  if item.cost == 0 or spare <= problem.max_total / item.cost { return spare }

  var enough = problem.max_total / item.cost + 1
  for quota in problem.quotas {
    if item.categories.has(quota.category) { enough = max(enough, quota.at_least) }
  }

  min(spare, enough)
}

// The powers of two that are at most `n`, from the largest down.
fn binary_digits(n: Int) -> List<Whole> {
  var digits = List<Whole>(), covered = 0
  while covered < n {
    digits.insert(0, covered + 1)
    covered += covered + 1
  }

  digits
}

// The lesser of `allowed` and the cost of every step, so that a huge max_total costs no memory.
fn spendable(steps: [Step], allowed: Int) -> Int {
  var total = 0
  for step in steps {
    if step.cost > allowed - total { return allowed }
    total += Int(step.cost)
  }

  min(total, allowed)
}
