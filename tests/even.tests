// Weights of 0, and weights that can't matter.

import baskets { Item, Nearest, Problem, Quota, Refusal, Sampler }
import random
import ./model
import ./samples { hamper, hamper_count }
import ./sizing { least_limit }

const tea_set = Problem {
  items: [
    Item { name: "tea", cost: 4, stock: 5, required: 1, weight: 0 },
    Item { name: "mug", cost: 6 },
    Item { name: "hamper", cost: 30 },
  ],
  min_total: 0,
  max_total: 13,
}

test "an item of weight 0 has just its required copies" {
  sampler = Sampler(tea_set)
  expect "{sampler.count}" == "2" and sampler.problem == tea_set
  expect sampler.chances().map(chance => "{chance}") == ["1/1", "1/2", "0/1"]
  expect Sampler(Problem { ..tea_set, min_total: 11 }) fails :no_basket(nearest)
    and nearest == Nearest { below: 10, above: 34 }
}

test "an item of weight 0 is no part of a nearest total, even if it's out of reach" {
  var problem = Problem { ..tea_set, min_total: 11 }
  problem.items[2].weight = 0
  expect Sampler(problem) fails :no_basket(nearest)
    and nearest == Nearest { below: 10, above: none }
}

test "an item of weight 0 can't require more than its stock" {
  var problem = tea_set
  problem.items[0].stock = 0
  expect Sampler(problem) fails :required_over_stock("tea")
}

test "a divisor of 0 is refused, but after a backward range" {
  problem = Problem { ..tea_set, weight_divisor: 0 }
  expect Sampler(problem) fails :zero_divisor
  expect Sampler(Problem { ..problem, min_total: 11 }) fails :zero_divisor
  expect Sampler(Problem { ..problem, min_total: 13, max_total: 11 }) fails :backward_total

  quotas = [Quota { category: "tea", at_least: 2, at_most: 1 }]
  expect Sampler(Problem { ..problem, quotas }) fails :backward_quota("tea")
  expect "{Refusal.zero_divisor}" == "weight_divisor is 0, and has to be at least 1"
}

// The problem without weights, and with its items of weight 0 sold out.
fn unweighted(take problem: Problem) -> Problem {
  problem.weight_divisor = 1
  for edit item in problem.items {
    if item.weight == 0 { item.stock = item.required }
    item.weight = 1
  }

  problem
}

fn can_matter(problem: Problem, item: Item) -> Bool {
  item.stock > item.required and not model.is_item_out_of_reach(problem, item)
}

// They have the same table size, numbering, draws and chances.
fn expect_alike(a: Problem, b: Problem) {
  table_limit = least_limit(a)
  expect least_limit(b) == table_limit

  // The least limit may need another order of items.
  for limit in [table_limit, baskets.default_table_limit] {
    first = Sampler(a, limit) catch refusal {
      expect Sampler(b, limit) fails other and other == refusal
      return
    }

    expect_same_answers(first, Sampler(b, limit))
  }
}

fn expect_same_answers(a: Sampler, b: Sampler) {
  expect a.count == b.count
  expect a.basket_at(a.count.shr(1)) == b.basket_at(a.count.shr(1))
  expect a.chances().map(each => (each.baskets, each.out_of))
    == b.chances().map(each => (each.baskets, each.out_of))

  var rng = random.new(1), twin = random.new(1)
  for _ in 0..5 { expect a.draw(edit rng) == b.draw(edit twin) }
}

test "an even problem is just as it would be without weights" {
  for seed in 0..200 {
    for plain in [model.small_problem(seed), model.tangled_problem(seed)] {
      var problem = model.with_weights(plain, seed)
      for edit item in problem.items {
        if item.weight > 0 and can_matter(plain, item) { item.weight = problem.weight_divisor }
      }

      expect_alike(problem, unweighted(problem))
    }
  }
}

test "the weight of an item that's sold out or out of reach changes nothing" {
  for seed in 0..100 {
    for plain in [model.small_problem(seed), model.tangled_problem(seed)] {
      problem = model.with_weights(plain, seed)
      var other = copy problem
      for edit item in other.items {
        if item.weight > 0 and not can_matter(plain, item) { item.weight = 1_000_000_007 }
      }

      expect_alike(problem, other)
    }
  }
}

test "a hamper's idle weights are free" {
  many = 1_000_000_000_000_000_000
  extras = [
    Item { name: "watch", cost: 59_999, weight: many },
    Item { name: "ribbon", cost: 0, stock: many, required: many, weight: 3 },
  ]
  var problem = Problem { ..hamper(extras, []), weight_divisor: 2 }
  for edit item in problem.items {
    if item.name == "gift" { item.weight = 2 }
  }

  sampler = Sampler(problem, 20 << 20)
  expect "{sampler.count}" == hamper_count
  expect_same_answers(sampler, Sampler(unweighted(problem), 20 << 20))
}
