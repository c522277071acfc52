// A slow model, which lists every selection. It's written from SPEC.md, and calls none of the
// engine.

import baskets { Item, Problem, Quota }
import big { Nat }
import random

// Every selection that keeps to the stock, the required items and the quotas, whatever its total.
pub fn selections(problem: Problem) -> List<List<Int>> {
  var partial: List<List<Int>> = [[]]
  for item in problem.items {
    var longer = List<List<Int>>()
    for start in partial {
      most = if item.weight == 0 { item.required } else { item.stock }
      for quantity in item.required..=most { longer.push(start + [quantity]) }
    }

    partial = longer
  }

  partial.filter(quantities => problem.quotas.all(quota => meets(problem, quota, quantities)))
}

pub fn valid_baskets(problem: Problem) -> List<List<Int>> {
  selections(problem).filter(each => problem.min_total <= total(problem, each) <= problem.max_total)
}

pub fn total(problem: Problem, quantities: [Int]) -> i128 {
  var sum: i128 = 0
  for index, item in problem.items { sum += i128(item.cost) * quantities[index] }
  sum
}

// A basket's weight, times the divisor to the power of all the stock, which makes it whole.
pub fn weight(problem: Problem, quantities: [Int]) -> Nat {
  var product = Nat.from_u64(1)
  for index, item in problem.items {
    for copy_number in item.required..item.stock {
      factor = if copy_number < quantities[index] { item.weight } else { problem.weight_divisor }
      product = product.mul(Nat.from_u64(u64(factor)))
    }
  }

  product
}

pub fn copies(problem: Problem, quota: Quota, quantities: [Int]) -> Int {
  var count = 0
  for index, item in problem.items {
    if item.categories.has(quota.category) { count += quantities[index] }
  }

  count
}

pub fn meets(problem: Problem, quota: Quota, quantities: [Int]) -> Bool {
  count = copies(problem, quota, quantities)
  count >= quota.at_least and not (quota.at_most is some(most) and count > most)
}

// One more copy, on top of all the required ones, would pass max_total or one of its quotas.
pub fn is_item_out_of_reach(problem: Problem, item: Item) -> Bool {
  required = problem.items.map(each => Int(each.required))
  total(problem, required) + item.cost > problem.max_total
    or problem.quotas.any(quota => item.categories.has(quota.category) and is_full(problem, quota))
}

pub fn is_full(problem: Problem, quota: Quota) -> Bool {
  required = problem.items.map(item => Int(item.required))
  quota.at_most is some(most) and copies(problem, quota, required) >= most
}

// It adds the category's cheapest copies one by one, and runs out of them or passes max_total
// before it passes the quota.
pub fn is_limit_out_of_reach(problem: Problem, quota: Quota) -> Bool {
  most = quota.at_most else return false
  var quantities = problem.items.map(item => Int(item.required))
  by_cost = List.filled_by(problem.items.size, at => at).sorted_by(at => problem.items[at].cost)
  for at in by_cost {
    item = problem.items[at]
    if is_item_out_of_reach(problem, item) or not item.categories.has(quota.category) { continue }
    while quantities[at] < item.stock and copies(problem, quota, quantities) <= most {
      quantities[at] += 1
    }
  }

  copies(problem, quota, quantities) <= most or total(problem, quantities) > problem.max_total
}

// A problem that's small enough to list, with free items, sold-out ones, overlapping categories,
// repeated quotas and costs that share a factor. It's built from a seed, because a Problem that's
// generated field by field would seldom have a basket.
pub fn small_problem(seed: Int) -> Problem {
  var rng = random.new(seed)
  names: List<Text> = ["red", "green", "blue"]
  scale = rng.between(1, 3)
  items = List.filled_by(rng.between(0, 6), index => {
    required = if rng.chance(0.2) { rng.between(1, 2) } else { 0 }
    Item {
      name: "item {index}",
      cost: rng.between(0, 9) * scale + Int(rng.chance(0.1)),
      stock: required + rng.between(0, if index < 2 { 9 } else { 2 }),
      required,
      categories: names.filter(_ => rng.chance(0.45)),
    }
  })

  quotas = List.filled_by(rng.between(0, 3), _ => {
    at_least = rng.between(0, 3)
    at_most: Int? = if rng.chance(0.7) { at_least + rng.between(0, 4) } else { none }
    Quota { category: names[rng.below(3)], at_least, at_most }
  })

  min_total = rng.between(0, 7 * scale * items.size + 1)
  Problem { items, min_total, max_total: min_total + rng.between(0, 8), quotas }
}

// The problem with a divisor, and with weights that are 0, equal to it, multiples of it or unlike
// it.
pub fn with_weights(take problem: Problem, seed: Int) -> Problem {
  var rng = random.stream(seed, 2)
  common = rng.between(1, 3)
  problem.weight_divisor = common * rng.between(1, 6)
  for edit item in problem.items {
    item.weight = match rng.below(10) {
      0 => 0
      1 => problem.weight_divisor * rng.between(1, 2)
      2 => rng.between(1, 1 << 62)
      else => common * rng.between(1, 7)
    }
  }

  problem
}

// A small problem whose costs are multiplied by up to 2^55. A required item moves its range to just
// under the largest Int, so the totals above the range may or may not fit in one.
pub fn costly_problem(seed: Int) -> Problem {
  var rng = random.stream(seed, 1), problem = small_problem(seed)
  factor = rng.between(1, 1 << rng.between(0, 55))
  for edit item in problem.items { item.cost *= factor }

  fee = Int.max_value() - factor * (problem.max_total + rng.between(1, 4)) + rng.between(0, 1)
  problem.items.push(Item { name: "fee", cost: fee, required: 1 })
  problem.min_total = fee + factor * problem.min_total - rng.below(factor)
  problem.max_total = fee + factor * problem.max_total + rng.below(factor)
  problem
}

// A problem with six categories that cross, and several items and limits that are out of reach. It
// has too many selections to list.
pub fn tangled_problem(seed: Int) -> Problem {
  var rng = random.new(seed)
  names: List<Text> = ["a", "b", "c", "d", "e", "f"]
  items = List.filled_by(14, index => {
    required = Int(rng.chance(0.05))
    Item {
      name: "item {index}",
      cost: rng.between(1, 14),
      stock: required + rng.between(0, 3),
      required,
      categories: names.filter(_ => rng.chance(0.25)),
    }
  })

  quotas = names.map(category => {
    at_least = Int(rng.chance(0.15))
    Quota { category, at_least, at_most: rng.between(at_least, 4) }
  })

  Problem { items, min_total: 0, max_total: rng.between(8, 16), quotas }
}
