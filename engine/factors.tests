import ./meter { Meter }
import ./plan { Plan }
import ./problem { Item, Quota }

const tea = Item { name: "tea", cost: 1 }

// Returns none if they're even.
fn factors_of(items: [Item], weight_divisor: Whole) -> Factors? {
  quotas = [Quota { category: "wine", at_most: 0 }]
  problem = Problem { items, min_total: 0, max_total: 9, quotas, weight_divisor }
  plan = Plan(problem, 1 << 30)
  var meter = Meter(1 << 30, plan.budget)
  diagram = Diagram(problem, plan.steps, edit meter)
  if are_even(problem, diagram, plan.budget) { return none }
  Factors(problem, diagram, plan.budget)
}

test "what the weights share with the divisor is divided out, and a whole ratio isn't divided" {
  items = [Item { ..tea, weight: 40, stock: 3 }, Item { ..tea, weight: 120 }]
  expect factors_of(items, 60) == Factors {
    denominator: 3,
    by_step: [
      Factor { base: 2, copies: 2, divisions: 2 },
      Factor { base: 2, copies: 1, divisions: 1 },
      Factor { base: 2, copies: 1, divisions: 0 },
    ],
  }
}

test "the weight of an item that can't be added is left out" {
  idle = [
    Item { ..tea, weight: 7, cost: 10 },
    Item { ..tea, weight: 7, categories: ["wine"] },
    Item { ..tea, weight: 7, required: 1 },
  ]
  expect factors_of(idle + [Item { ..tea, weight: 60 }], 60) is none
  expect factors_of(idle + [Item { ..tea, weight: 30 }], 60)?.denominator == 2
}
