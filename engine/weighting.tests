import ./problem { Item, Problem }

// The product of the multipliers along a path, for a rat of cost 1 with two in stock, a wolf of
// cost 2 and a total of 2. The steps add two rats, one rat and the wolf.
fn product_for(path: [Bool], rat: Whole, wolf: Whole, weight_divisor: Whole) -> Text {
  items = [
    Item { name: "rat", cost: 1, stock: 2, weight: rat },
    Item { name: "wolf", cost: 2, weight: wolf },
  ]
  problem = Problem { items, min_total: 2, max_total: 2, weight_divisor }
  plan = Plan(problem, 1 << 30)
  var meter = Meter(1 << 30, plan.budget)
  diagram = Diagram(problem, plan.steps, edit meter)
  weighting = Weighting(Factors(problem, diagram, plan.budget), plan, diagram, edit meter)

  var product = Nat.from_u64(1), position = diagram.start, left = plan.budget
  for depth, is_added in path {
    branch = diagram.branch(depth, position else break, is_added)
    product = weighting.multiply(product, branch, left)
    (position, left) = (branch.to, left - Int(branch.cost))
  }

  "{product}"
}

test "a valid path's multipliers give its weight, scaled just enough for the largest basket" {
  expect product_for([true, false, false], 3, 7, 10) == "9"
  expect product_for([false, false, true], 3, 7, 10) == "70"
}

test "a path that isn't valid gets nothing" {
  expect product_for([false, true, false], 3, 7, 10) == "0"
  expect product_for([true, false, true], 3, 7, 10) == "0"
}

expect power(1, Int.max_value()) == Nat.from_u64(1)
