// A slow model for problems that have too many selections to list. It groups them by their total
// and their count for each quota, and calls none of the engine.

import baskets { Item, Problem, Quota }
import big { Nat }
import random

data Group { total: Int, counts: List<Int> }

// For each total up to `ceiling`, the number of selections that meet every other limit.
pub fn ways_by_total(problem: Problem, ceiling: Int) -> Map<Int, Nat> {
  sums_by_total(problem, ceiling, (_, _) => Nat.from_u64(1))
}

// The same, but each selection counts as the product of what its quantities are worth.
fn sums_by_total(problem: Problem, ceiling: Int, worth: fn(Size, Int) -> Nat) -> Map<Int, Nat> {
  var groups = Map<Group, Nat>()
  groups[Group { total: 0, counts: problem.quotas.map(_ => 0) }] = Nat.from_u64(1)
  for index, item in problem.items {
    var next = Map<Group, Nat>()
    for group, ways in groups {
      for quantity in item.required..=item.stock {
        larger = group.plus(problem.quotas, item, quantity) else break
        if larger.total > ceiling { break }
        next[larger] = ways.mul(worth(index, quantity)).add(next.get(larger) else Nat.zero())
      }
    }

    groups = next
  }

  var totals = Map<Int, Nat>()
  for group, ways in groups {
    if every index, quota in problem.quotas { group.counts[index] >= quota.at_least } {
      totals[group.total] = ways.add(totals.get(group.total) else Nat.zero())
    }
  }

  totals
}

// Returns none if that's too many for a quota.
fn Group.plus(self, quotas: [Quota], item: Item, quantity: Int) -> Group? {
  var counts = copy @counts
  for index, quota in quotas {
    if item.categories.has(quota.category) { counts[index] += quantity }
    if quota.at_most is some(most) and counts[index] > most { return none }
  }

  Group { total: @total + item.cost * quantity, counts }
}

pub fn basket_count(problem: Problem) -> Nat {
  var count = Nat.zero()
  for total, ways in ways_by_total(problem, problem.max_total) {
    if total >= problem.min_total { count = count.add(ways) }
  }

  count
}

// The weight of the valid baskets, or of those that leave one item out. It's on the scale that
// `model.weight` uses.
pub fn total_weight(problem: Problem, left_out: Int? = none) -> Nat {
  sums = sums_by_total(problem, problem.max_total, (index, quantity) => {
    if left_out == index and quantity > 0 { return Nat.zero() }
    item = problem.items[index]
    Nat.from_u64(u64(item.weight))
      .pow(quantity - item.required)
      .mul(Nat.from_u64(u64(problem.weight_divisor)).pow(item.stock - quantity))
  })

  var sum = Nat.zero()
  for total, weight in sums {
    if total >= problem.min_total { sum = sum.add(weight) }
  }

  sum
}

// Items at these costs, with two categories that cross, and a range of one total.
pub fn large_problem(seed: Int, item_count: Size, costs: [Int], total: Int) -> Problem {
  var rng = random.new(seed)
  names: List<Text> = ["red", "green"]
  items = List.filled_by(item_count, index => {
    required = Int(rng.chance(0.05))
    Item {
      name: "item {index}",
      cost: costs[index % costs.size],
      stock: required + rng.between(1, 4),
      required,
      categories: names.filter(_ => rng.chance(0.1)),
    }
  })

  quotas = names.map(category => Quota { category, at_least: rng.between(0, 2), at_most: 2 })
  Problem { items, min_total: total, max_total: total, quotas }
}
