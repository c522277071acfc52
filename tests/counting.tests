import baskets { Item, Problem, Quota, Sampler }
import big { Nat }
import ./model

fn check_numbering(problem: Problem) {
  expected = model.valid_baskets(problem)
  if expected.is_empty() {
    expect Sampler(problem) fails :no_basket(_)
    return
  }

  sampler = Sampler(problem)
  expect sampler.count == Nat.from_u64(u64(expected.size))
  var found = List<List<Int>>()
  while sampler.basket_at(Nat.from_u64(u64(found.size))) is some(basket) {
    expect basket.total == model.total(problem, basket.quantities)
    found.push(basket.quantities)
  }

  expect found.sorted() == expected.sorted()
}

test "the numbers give each valid basket exactly once" (seed: Int) {
  check_numbering(model.small_problem(seed))
}

test "the numbers give each valid basket exactly once, for a thousand fixed problems" {
  for seed in 0..1000 { check_numbering(model.small_problem(seed)) }
}

test "the numbers give each valid basket exactly once, whatever the weights" {
  for seed in 0..500 {
    check_numbering(model.with_weights(model.small_problem(seed), seed))
  }
}

test "with no items, the empty basket is the only one" {
  sampler = Sampler(Problem { items: [], min_total: 0, max_total: 5 })
  expect "{sampler.count}" == "1"
  expect sampler.basket_at(Nat.zero())?.total == 0
}

test "a count of many limbs is exact" {
  items = List.filled(200, Item { name: "coin", cost: 1 })
  sampler = Sampler(Problem { items, min_total: 100, max_total: 100 })

  // This is 200 choose 100.
  expect "{sampler.count}" == "90548514656103281165404177077484163874504589675413336841320"
}

test "the largest stocks, costs and totals don't overflow" {
  huge = Int.max_value()
  air = Item { name: "air", cost: 0, stock: huge, categories: ["free"] }
  moon = Item { name: "moon", cost: huge, stock: huge }
  quotas = [Quota { category: "free", at_least: 1 }]
  sampler = Sampler(Problem { items: [air, air, moon], min_total: 0, max_total: huge, quotas })
  expect sampler.count.add(Nat.from_u64(2)) == Nat.from_u64(1).shl(127)

  last = sampler.count.checked_sub(Nat.from_u64(1)) else panic("the count is positive")
  expect sampler.basket_at(last)?.quantities == [huge, huge, 1]
  expect sampler.basket_at(last)?.total == huge
}

test "a category counts an item once, and one with no items counts as 0" {
  items = [Item { name: "tea", cost: 1, categories: ["drink", "drink"] }]
  quotas = ["drink", "food"].map(category => Quota { category, at_most: 1 })
  expect "{Sampler(Problem { items, min_total: 1, max_total: 1, quotas }).count}" == "1"
}
