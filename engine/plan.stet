// Turns a problem into a list of yes-or-no steps, and a budget for them.
//
// The required copies are in the basket from the start. The number of further copies of an item is
// chosen a binary digit at a time, as in "add 4? add 2? add 1?". So there's exactly one way to
// reach each basket, and a stock of a million takes only twenty steps.

part proofs/plan

import ./meter
import ./order { Ordering }
import ./problem { Item, Problem, Quota, Refusal, Whole, copies_in, cost_of, required_of }
import ./proofs/paths { are_digits, held, is_digit, to_come }
import ./room { are_rooms_of }

// Adds some copies of the item at an index, or doesn't. The cost is of them all, in units.
pub data Step { item: Size, copies: Whole, cost: i128 } where cost >= 0

pub data Plan {
  steps: List<Step>,
  // What the required copies cost.
  base: Whole,
  // Every step's cost is a multiple of this, so the table needs a column only for each multiple.
  unit: Int,
  // The most units that the steps may spend. It's negative if the required copies cost too much.
  budget: Int,
  // The most units of the budget that may be left at the end.
  leeway: Int,
} where unit >= 1

pub spec fn Plan.is_for(self, problem: Problem) -> Bool {
  items = problem.items
  are_digits(items, @steps)
    and problem.min_total <= problem.max_total
    and (every step in @steps { is_priced(items, @unit, step) })
    and (every item in items { item.required <= item.stock })
    and (every index, item in items { is_enough(problem, item, to_come(@steps, 0, index)) })
    and @base == cost_of(items, required_of(items))
    and @budget == min(@steps.sum(step => step.cost), (problem.max_total - @base).floor_div(@unit))
    and @leeway == @budget - (problem.min_total - @base).ceil_div(@unit)
}

// The units that a path spends on its first `depth` steps.
pub spec fn Plan.spent(self, path: [Bool], depth: Int) -> Int {
  decreases depth

  step = @steps.get(depth - 1) else return 0
  @spent(path, depth - 1) + if path.get(depth - 1) == true { step.cost } else { 0 }
}

pub fn Plan.new(problem: Problem, table_limit: Whole, ordering: Ordering = :smallest_first) -> Plan
    fails Refusal {
  claim if succeeds { result.is_for(problem) }
  claim if fails refusal { refusal.is_true_of(problem) }
  claim every quantities: List<Int> {
    if problem.allows(quantities) { succeeds or fails :too_large(_) }
  }

  problem.check_ranges()

  base = required_cost(problem.items) else fail :total_overflows
  unit = common_unit(problem.items)

  var steps = List<Step>()
  indexes = order.indexes(problem, ordering)
  needs = needs_of(problem.quotas)
  rooms = room.by_category(problem)
  for at, index in indexes {
    invariant are_steps_of(problem, unit, indexes[..at], steps)

    more = steps_for(problem, needs, rooms, unit, index)
    proof one_more_item(problem, unit, indexes[..at], steps, index, more)
    steps.append(more)

    // An item's steps can be 30 times its own size, so they could fill memory before the table.
    meter.check_steps(table_limit, steps.size)
  }

  budget = spendable(steps, (problem.max_total - base).floor_div(unit))
  leeway = budget - (problem.min_total - base).ceil_div(unit)
  Plan { steps, base, unit, budget, leeway }
}

// The table has a column for each amount of the budget that may be left.
pub fn Plan.columns(self) -> Size { max(@budget + 1, 0) }

// The quantity of each item, given the answer to each step.
pub fn Plan.quantities(self, items: [Item], path: [Bool]) -> List<Int> {
  claim result == held(items, @steps, path, @steps.size)

  var quantities = items.map(item => Int(item.required))
  for index, step in @steps {
    // This ties the loop to `held`, which is how the proofs describe a path's basket.
    invariant quantities == held(items, @steps, path, index)

    if path[index] { quantities[step.item] += step.copies }
  }

  quantities
}

fn steps_for(
  problem: Problem,
  needs: Map<Text, Int>,
  rooms: Map<Text, i128>,
  unit: Int,
  index: Size,
) -> List<Step> {
  require unit >= 1, index < problem.items.size
  proved require is_unit_of(problem.items[index], unit), are_needs_of(problem.quotas, needs)
  proved require are_rooms_of(problem, rooms)
  claim are_steps_of(problem, unit, [index], result)

  item = problem.items[index]
  digits = binary_digits(
    min(useful_copies(problem, needs, item), allowed_copies(proof_only(problem), rooms, item))
  )
  steps =
    digits.map(copies => Step { item: index, copies, cost: i128(copies) * (item.cost / unit) })
  prove every depth in 0..steps.size + 1 { to_come(steps, depth, index) == digits[depth..].sum() }

  steps
}

// Returns none if the cost doesn't fit in an Int.
pub fn required_cost(items: [Item]) -> Whole? {
  spec required = required_of(items)
  claim if result is some(cost) {
    cost == cost_of(items, required)
  } else {
    cost_of(items, required) > Int.max_value()
  }

  var total = 0
  for at, item in items {
    invariant total == cost_of(items[..at], required)

    total = try total.checked_add(try item.cost.checked_mul(item.required))
  }

  total
}

// The greatest common divisor of the costs of the items that leave a choice.
fn common_unit(items: [Item]) -> Int {
  claim result >= 1 and every item in items { is_unit_of(item, result) }

  var unit = 0
  for at, item in items {
    invariant unit >= 0 and every earlier in items[..at] { is_unit_of(earlier, unit) }

    if item.spare() <= 0 { continue }
    unit = unit.gcd(item.cost)
  }

  max(unit, 1)
}

// For each category, the most copies that any of its quotas asks for.
fn needs_of(quotas: [Quota]) -> Map<Text, Int> {
  claim are_needs_of(quotas, result)

  var needs = Map<Text, Int>()
  for quota in quotas {
    needs[quota.category] = max(needs.get(quota.category) else 0, quota.at_least)
  }

  needs
}

// The most copies worth adding to the required ones: enough to fill any quota and to pass
// max_total. A basket with more is neither valid nor the nearest one above the range.
fn useful_copies(problem: Problem, needs: Map<Text, Int>, item: Item) -> Int {
  proved require are_needs_of(problem.quotas, needs)
  claim result <= item.spare() and is_enough(problem, item, result)

  spare = item.spare()
  if item.cost == 0 or spare <= problem.max_total / item.cost { return spare }

  var enough = problem.max_total / item.cost + 1
  for category in item.categories { enough = max(enough, needs.get(category) else 0) }

  min(spare, enough)
}

// The most copies that the stock and the quotas let a basket add, whatever its total.
fn allowed_copies(problem: ProofOnly<Problem>, rooms: Map<Text, i128>, item: Item) -> Int {
  proved require are_rooms_of(problem, rooms)
  claim is_enough(problem, item, result)

  var allowed = item.spare()
  for category in item.categories {
    if rooms.get(category) is some(left) and left < allowed { allowed = Int(max(left, 0)) }
  }

  allowed
}

// The powers of two that are at most `n`, from the largest down.
fn binary_digits(n: Int) -> List<Whole> {
  claim are_binary(result) and result.sum() >= n
  claim if n <= 0 { result.is_empty() }

  var digits = List<Whole>(), covered = 0
  while covered < n {
    invariant are_binary(digits) and covered == digits.sum() and (n > 0 or digits.is_empty())

    digits.insert(0, covered + 1)
    covered += covered + 1
  }

  digits
}

// The lesser of `allowed` and the cost of every step, so that a huge max_total costs no memory.
fn spendable(steps: [Step], allowed: Int) -> Int {
  claim result == min(steps.sum(step => step.cost), allowed)

  var total = 0
  for step in steps {
    if step.cost > allowed - total { return allowed }
    total += Int(step.cost)
  }

  min(total, allowed)
}
