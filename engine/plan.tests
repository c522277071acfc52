import ./problem { Quota }

const huge = Int.max_value()

expect binary_digits(0) == []
expect binary_digits(3) == [2, 1]
expect binary_digits(4) == [4, 2, 1]
expect binary_digits(huge).size == 63

test "required copies are paid for first, and the rest is counted in the common unit" {
  items = [
    Item { name: "box", cost: 199, required: 1 },
    Item { name: "tea", cost: 500, stock: 4, required: 1 },
    Item { name: "jam", cost: 750 },
  ]
  plan = Plan(Problem { items, min_total: 1500, max_total: 2500 }, huge)
  expect (plan.base, plan.unit, plan.budget, plan.leeway) == (699, 250, 7, 3)
  expect plan.steps == [
    Step { item: 1, copies: 2, cost: 4 },
    Step { item: 1, copies: 1, cost: 2 },
    Step { item: 2, copies: 1, cost: 3 },
  ]
}

test "a huge stock only gets the steps that the total or a quota could use" {
  rat = Item { name: "rat", cost: 2, stock: huge, categories: ["beast"] }
  problem = Problem { items: [rat], min_total: 0, max_total: 7 }
  expect useful_copies(problem, needs_of(problem.quotas), rat) == 4

  swarm = Problem { ..problem, quotas: [Quota { category: "beast", at_least: 100 }] }
  expect useful_copies(swarm, needs_of(swarm.quotas), rat) == 100
}

test "a huge stock gets no steps that its strictest quota has no room for" {
  rat = Item { name: "rat", cost: 2, stock: huge, categories: ["beast", "pest"] }
  quotas = [("beast", 103), ("beast", 200), ("pest", 150)].map(((category, at_most)) => Quota {
    category,
    at_most,
  })

  items = [rat, Item { ..rat, stock: 100, required: 100 }]
  plan = Plan(Problem { items, min_total: 0, max_total: huge, quotas }, huge)
  expect plan.steps.map(step => step.copies) == [2, 1] and plan.budget == 3
}

test "the budget is no more than everything costs" {
  items = [Item { name: "a", cost: 2 }, Item { name: "b", cost: 3 }]
  expect Plan(Problem { items, min_total: 0, max_total: huge }, huge).budget == 5
}

test "required copies that cost more than an Int holds are refused" {
  items = [Item { name: "moon", cost: huge, stock: 2, required: 2 }]
  expect Plan(Problem { items, min_total: 0, max_total: huge }, huge) fails :total_overflows
}
