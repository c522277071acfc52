import baskets { Item, Nearest, Problem, Quota, Refusal, Sampler }
import ./model

const huge = Int.max_value()

fn expect_nearest(problem: Problem, below: Int?, above: Int?) {
  expect Sampler(problem) fails :no_basket(nearest) and nearest == Nearest { below, above }
}

fn check_against_model(problem: Problem) {
  if not model.valid_baskets(problem).is_empty() { return }
  totals = model.selections(problem).map(each => model.total(problem, each))
  below = totals.filter(total => total < problem.min_total).max()
  above = totals.filter(total => total > problem.max_total).min()
  expect_nearest(problem, below, above)
}

test "the nearest totals are the model's" (seed: Int) {
  check_against_model(model.small_problem(seed))
}

test "they are for a thousand fixed problems, and for exact totals" {
  for seed in 0..1000 {
    problem = model.small_problem(seed)
    check_against_model(problem)
    check_against_model(Problem { ..problem, max_total: problem.min_total })
  }
}

test "the total above may be far past the range" {
  items = [Item { name: "pin", cost: 3 }, Item { name: "moon", cost: huge }]
  expect_nearest(Problem { items, min_total: 4, max_total: 9 }, 3, huge)
}

test "the total above may take many more copies than the range allows" {
  items = [Item { name: "rat", cost: 2, stock: huge, categories: ["beast"] }]
  quotas = [Quota { category: "beast", at_least: 1_000_000 }]
  expect_nearest(Problem { items, min_total: 4, max_total: 9, quotas }, none, 2_000_000)
}

test "a range may be far past all that there is" {
  items = [Item { name: "pin", cost: 3, stock: 2 }]
  expect_nearest(Problem { items, min_total: huge, max_total: huge }, 6, none)
}

test "a total that an Int can't hold isn't reported as a smaller one" {
  items = List.filled(4, Item { name: "moon", cost: huge, stock: huge, categories: ["sky"] })
  quotas = [Quota { category: "sky", at_least: each(2, 9) }]
  expect Sampler(Problem { items, min_total: 0, max_total: 9, quotas }) fails :total_overflows
}

fn message(below: Int?, above: Int?) -> Text { "{Refusal.no_basket(Nearest { below, above })}" }

expect message(38, 41) == "no basket fits: the nearest totals are 38 and 41"
expect message(none, 41) == "no basket fits: the nearest total is 41"
expect message(38, none) == "no basket fits: the nearest total is 38"
expect message(none, none) == "no basket fits: the quotas can't be met at any total"
